// Finds a short chain of deductions that ends with a button.
import ./board { Board }
import ./deduction { Step, findings }
import ./puzzle { Puzzle }
import ./solver { leads }

pub fn follows(puzzle: Puzzle, board: Board, step: Step) -> Bool {
  findings(puzzle, board, step.at, step.reason).has(step.finding)
}

// Most of what can be deduced leads nowhere. These are just the steps that one more button needs.
pub fn route_to_next_button(puzzle: Puzzle, board: Board) -> List<Step> {
  var steps = explore(puzzle, board)
  if steps.is_empty() { return [] }
  for index in reverse 0..steps.size - 1 {
    var without = after(board, steps[..index])
    if can_replay(puzzle, edit without, steps[index + 1..]) { _ = steps.remove(index) }
  }

  steps
}

// Takes every easy step at once, round after round, and ends with the first that names a button.
fn explore(puzzle: Puzzle, board: Board) -> List<Step> {
  var steps = List<Step>()
  loop {
    round = easiest_steps(puzzle, after(board, steps))
    if round.is_empty() { return [] }
    if round.first_where(step => step.finding is :button(_)) is some(last) { return steps + [last] }
    steps.extend(round)
  }
}

fn easiest_steps(puzzle: Puzzle, board: Board) -> List<Step> {
  // Pairing is hard work, so the reach grows only while there's nothing else to do.
  for reach in 1..=puzzle.size() {
    steps = leads(puzzle, board, reach).flat_map(lead => {
      findings(puzzle, board, lead.at, lead.reason)
        .map(finding => Step { at: lead.at, reason: lead.reason, finding })
        .filter(step => step.is_news(puzzle, board))
    })

    if not steps.is_empty() { return steps }
  }

  []
}

fn after(start: Board, steps: [Step]) -> Board {
  var board = copy start
  for step in steps { step.apply(edit board) }
  board
}

fn can_replay(puzzle: Puzzle, edit board: Board, steps: [Step]) -> Bool {
  for step in steps {
    if not follows(puzzle, board, step) { return false }
    step.apply(edit board)
  }

  true
}

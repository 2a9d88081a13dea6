// Finds a short chain of deductions that ends with a button.
import ./board { Board, agrees }
import ./button { Button }
import ./deduction { Step, findings, is_spent, is_stuck, leads_on, never_sticks }
import ./puzzle { Puzzle, obeys_rules }
import ./solver { Lead, leads }

pub fn follows(puzzle: Puzzle, board: Board, step: Step) -> Bool {
  require step.at < board.placed.size == puzzle.size()
  claim never panics

  findings(puzzle, board, step.at, step.reason).has(step.finding)
}

// Whether a player could take this step now, and would learn something by it.
pub spec fn is_open(puzzle: Puzzle, board: Board, step: Step) -> Bool {
  step.at < puzzle.size() and follows(puzzle, board, step) and step.is_news(puzzle, board)
}

// Whether the board is right so far, in a puzzle that needs no guessing.
spec fn is_on_track(puzzle: Puzzle, answer: [Button], board: Board) -> Bool {
  obeys_rules(puzzle, answer) and never_sticks(puzzle, answer) and agrees(board, answer)
}

// Whether the steps are all right, and all news to a player who's on track with this board.
spec fn are_worth_taking(puzzle: Puzzle, board: Board, steps: [Step]) -> Bool {
  (every step in steps { step.at < puzzle.size() }) and every answer: List<Button> {
    if is_on_track(puzzle, answer, board) {
      every step in steps {
        step.is_news(puzzle, board) and step.finding.is_true_of(answer[step.at])
      }
    }
  }
}

// A route starts from the board as it is, and is empty only if that's wrong or finished.
spec fn is_a_route(puzzle: Puzzle, board: Board, steps: [Step]) -> Bool {
  are_worth_taking(puzzle, board, steps) and match steps.first() {
    some(first) => follows(puzzle, board, first)
    none => every answer: List<Button> {
      if is_on_track(puzzle, answer, board) { not board.placed.has(none) }
    }
  }
}

// Most of what can be deduced leads nowhere. These are just the steps that one more button needs.
pub fn route_to_next_button(puzzle: Puzzle, board: Board) -> List<Step> {
  require board.placed.size == puzzle.size()
  claim is_a_route(puzzle, board, result)

  var steps = explore(puzzle, board)
  if steps.is_empty() { return [] }
  for index in reverse 0..steps.size - 1 {
    invariant index < steps.size and is_a_route(puzzle, board, steps)

    var without = after(board, steps[..index])
    if can_replay(puzzle, edit without, steps[index + 1..]) { _ = steps.remove(index) }
  }

  steps
}

// Takes every easy step at once, round after round, and ends with the first that names a button.
fn explore(puzzle: Puzzle, board: Board) -> List<Step> {
  require board.placed.size == puzzle.size()
  claim is_a_route(puzzle, board, result)

  var steps = List<Step>()
  loop {
    invariant if steps.first() is some(first) { follows(puzzle, board, first) }
    invariant are_worth_taking(puzzle, board, steps)
    invariant every step in steps { step.finding is :feature(_, _) }

    reached = after(board, steps)
    round = easiest_steps(puzzle, reached)
    proof later_steps_are_worth_taking(puzzle, board, reached, round)
    if round.is_empty() { return [] }
    if round.first_where(step => step.finding is :button(_)) is some(last) { return steps + [last] }
    steps.extend(round)
  }
}

fn easiest_steps(puzzle: Puzzle, board: Board) -> List<Step> {
  require board.placed.size == puzzle.size()
  claim every step in result { is_open(puzzle, board, step) }
  claim if result.is_empty() { is_stuck(puzzle, board) }

  // Pairing is hard work, so the reach grows only while there's nothing else to do.
  for reach in 1..=puzzle.size() {
    invariant if reach > puzzle.size() { is_stuck(puzzle, board) }

    steps = leads(puzzle, board, reach).flat_map(lead => news_from(puzzle, board, lead))
    if not steps.is_empty() { return steps }
  }

  []
}

fn news_from(puzzle: Puzzle, board: Board, lead: Lead) -> List<Step> {
  require lead.at < board.placed.size == puzzle.size()
  claim every step in result { is_open(puzzle, board, step) }
  claim if result.is_empty() { is_spent(puzzle, board, lead.at, lead.reason) }

  findings(puzzle, board, lead.at, lead.reason)
    .map(finding => Step { at: lead.at, reason: lead.reason, finding })
    .filter(step => step.is_news(puzzle, board))
}

fn after(start: Board, steps: [Step]) -> Board {
  require every step in steps { step.at < start.placed.size }
  claim result.placed.size == start.placed.size
  claim if steps.is_empty() { result == start }
  claim if steps.all(step => step.finding is :feature(_, _)) { result.placed == start.placed }
  claim every puzzle: Puzzle {
    every answer: List<Button> {
      if obeys_rules(puzzle, answer)
          and agrees(start, answer)
          and every step in steps { step.finding.is_true_of(answer[step.at]) } {
        leads_on(puzzle, answer, result, start)
      }
    }
  }

  var board = copy start
  for step in steps { step.apply(edit board) }
  board
}

fn can_replay(puzzle: Puzzle, edit board: Board, steps: [Step]) -> Bool {
  require board.placed.size == puzzle.size() and steps.all(step => step.at < puzzle.size())
  claim if result and steps.first() is some(first) { follows(puzzle, old board, first) }

  for step in steps {
    if not follows(puzzle, board, step) { return false }
    step.apply(edit board)
  }

  true
}

proof fn later_steps_are_worth_taking(puzzle: Puzzle, board: Board, later: Board, steps: [Step]) {
  require every step in steps { is_open(puzzle, later, step) }
  require every answer: List<Button> {
    if is_on_track(puzzle, answer, board) { leads_on(puzzle, answer, later, board) }
  }

  claim are_worth_taking(puzzle, board, steps)

  prove every answer: List<Button> {
    if is_on_track(puzzle, answer, board) {
      every step in steps {
        step.is_news(puzzle, board) and step.finding.is_true_of(answer[step.at])
      }
    }
  } by {
    prove every step in steps {
      step.is_news(puzzle, board) and step.finding.is_true_of(answer[step.at])
    } by {
      deduction.findings_are_true(puzzle, later, answer, step.at, step.reason)
      deduction.news_was_news_before(puzzle, later, board, step)
    }
  }
}

// Solves a tray by deduction alone. Since it never guesses, a solution that it finds is the only
// one.
import ./board { Board, agrees }
import ./button { Button }
import ./deduction { Reason, Step, findings }
import ./fitting { shortlist }
import ./puzzle { Puzzle, obeys_rules }

// Somewhere to look, and a way of looking.
pub data Lead { at: Size, reason: Reason }

// The leads for the empty compartments, with the easiest kinds first. `reach` is the most buttons
// that a person is asked to try across a divider.
pub fn leads(puzzle: Puzzle, board: Board, reach: Int) -> List<Lead> {
  require board.placed.size == puzzle.size()
  claim every lead in result { lead.at < puzzle.size() }

  var found = List<Lead>()
  for at, occupant in board.placed {
    if occupant is not none { continue }
    found.extend([Lead { at, reason: :spill }, Lead { at, reason: :last_home }])
    for divider in puzzle.dividers {
      across = divider.across_from(at) else continue
      found.push(Lead { at, reason: :counting(divider) })
      if reach >= 2 and 2 <= shortlist(puzzle, board, across).size <= reach {
        found.push(Lead { at, reason: :pairing(divider) })
      }
    }
  }

  found.sorted_by(lead => effort(lead.reason))
}

table effort(reason: Reason) -> Int {
  :counting(_) => 0
  :spill       => 1
  :last_home   => 2
  :pairing(_)  => 3
}

// Adds to the board all that can be deduced from it.
pub fn work_out(puzzle: Puzzle, edit board: Board, reach: Int) {
  require board.placed.size == puzzle.size()
  claim board.placed.size == puzzle.size()
  claim loses_no_solution(puzzle, old board, board)

  var is_stuck = false
  while not is_stuck {
    is_stuck = true
    for lead in leads(puzzle, board, reach) {
      if follow(puzzle, edit board, lead) { is_stuck = false }
    }
  }
}

// Returns false if the lead shows nothing new.
fn follow(puzzle: Puzzle, edit board: Board, lead: Lead) -> Bool {
  require lead.at < board.placed.size == puzzle.size()
  claim board.placed.size == puzzle.size()
  claim loses_no_solution(puzzle, old board, board)

  found = findings(puzzle, board, lead.at, lead.reason)
  prove every answer: List<Button> {
    if obeys_rules(puzzle, answer) and agrees(board, answer) {
      every finding in found { finding.is_true_of(answer[lead.at]) }
    }
  } by {
    deduction.findings_are_true(puzzle, board, answer, lead.at, lead.reason)
  }

  var has_news = false
  for finding in found {
    step = Step { at: lead.at, reason: lead.reason, finding }
    if step.is_news(puzzle, board) {
      step.apply(edit board)
      has_news = true
    }
  }

  has_news
}

spec fn loses_no_solution(puzzle: Puzzle, before: Board, after: Board) -> Bool {
  every answer: List<Button> {
    if obeys_rules(puzzle, answer) and agrees(before, answer) { agrees(after, answer) }
  }
}

// A puzzle with its one solution. There's no way to make this for a puzzle that has two.
pub type Solved { pub readonly puzzle: Puzzle, pub readonly answer: List<Button> }
  claim obeys_rules(@puzzle, @answer)
  claim every other: List<Button> {
    if obeys_rules(@puzzle, other) { other == @answer }
  }

// Returns none if deduction gets stuck, or if the clues contradict each other.
pub fn solve(puzzle: Puzzle, reach: Int) -> Solved? {
  claim if result is some(solved) { solved.puzzle == puzzle }

  var board = Board(puzzle.size())
  work_out(puzzle, edit board, reach)
  answer = try board.full_tray()
  if puzzle.is_solved_by(answer) { Solved { puzzle, answer } } else { none }
}

// A compartment has room for one pin of each feature, and that's the one that's drawn.
pub proof fn no_pin_is_hidden(solved: Solved) {
  claim every anchor in solved.puzzle.anchors {
    solved.puzzle.anchored(anchor.at, anchor.trait.feature) == anchor.trait
  }
}

// Solves a tray by deduction alone. Since it never guesses, a solution that it finds is the only
// one.
import ./board { Board, agrees }
import ./button { Button }
import ./deduction {
  Reason, Step, findings, is_ahead, is_stuck, is_worth_a_look, leads_on, never_sticks,
}
import ./fitting { shortlist }
import ./puzzle { Puzzle, obeys_rules }

// Somewhere to look, and a way of looking.
pub data Lead { at: Size, reason: Reason }

// The leads for the empty compartments, with the easiest kinds first. `reach` is the most buttons
// that a person is asked to try across a divider.
pub fn leads(puzzle: Puzzle, board: Board, reach: Int) -> List<Lead> {
  require board.placed.size == puzzle.size()
  claim every lead in result { lead.at < puzzle.size() }
  claim if reach >= puzzle.size() { has_every_lead(puzzle, board, result, puzzle.size()) }

  var found = List<Lead>()
  for at, occupant in board.placed {
    invariant if reach >= puzzle.size() { has_every_lead(puzzle, board, found, at) }

    if occupant is not none { continue }
    found.extend([Lead { at, reason: :spill }, Lead { at, reason: :last_home }])
    for index, divider in puzzle.dividers {
      invariant if reach >= puzzle.size() { has_every_lead(puzzle, board, found, at) }
      invariant found.has(Lead { at, reason: :spill })
        and found.has(Lead { at, reason: :last_home })
      invariant every done in puzzle.dividers[..index] {
        every reason in [Reason.counting(done), Reason.pairing(done)] {
          if reach >= puzzle.size() and is_worth_a_look(puzzle, board, at, reason) {
            found.has(Lead { at, reason })
          }
        }
      }

      across = divider.across_from(at) else continue
      found.push(Lead { at, reason: :counting(divider) })
      if reach >= 2 and 2 <= shortlist(puzzle, board, across).size <= reach {
        found.push(Lead { at, reason: :pairing(divider) })
      }
    }
  }

  found.sorted_by(lead => effort(lead.reason))
}

// Whether these are all the leads for the compartments before `end`.
pub spec fn has_every_lead(puzzle: Puzzle, board: Board, found: [Lead], end: Int) -> Bool {
  every at in 0..end {
    every reason: Reason {
      if is_worth_a_look(puzzle, board, at, reason) { found.has(Lead { at, reason }) }
    }
  }
}

table effort(reason: Reason) -> Int {
  :counting(_) => 0
  :spill       => 1
  :last_home   => 2
  :pairing(_)  => 3
}

// Adds to the board all that can be deduced from it.
pub fn work_out(puzzle: Puzzle, edit board: Board, reach: Int) {
  require board.placed.size == puzzle.size()
  claim board.placed.size == puzzle.size()
  claim loses_no_solution(puzzle, old board, board)
  claim passes_no_dead_end(puzzle, old board, board)

  var has_news = true
  while has_news {
    has_news = false
    for lead in leads(puzzle, board, reach) {
      if follow(puzzle, edit board, lead) { has_news = true }
    }
  }
}

// Returns false if the lead shows nothing new.
fn follow(puzzle: Puzzle, edit board: Board, lead: Lead) -> Bool {
  require lead.at < board.placed.size == puzzle.size()
  claim board.placed.size == puzzle.size()
  claim loses_no_solution(puzzle, old board, board)
  claim passes_no_dead_end(puzzle, old board, board)

  found = findings(puzzle, board, lead.at, lead.reason)
  prove every answer: List<Button> {
    if obeys_rules(puzzle, answer) and agrees(board, answer) {
      every finding in found { finding.is_true_of(answer[lead.at]) }
    }
  } by {
    deduction.findings_are_true(puzzle, board, answer, lead.at, lead.reason)
  }

  prove every answer: List<Button> {
    every stuck: Board {
      if leads_on(puzzle, answer, stuck, board) and is_stuck(puzzle, stuck) {
        every finding in found {
          not Step { at: lead.at, reason: lead.reason, finding }.is_news(puzzle, stuck)
        }
      }
    }
  } by {
    deduction.a_stuck_board_shows_every_finding(puzzle, answer, stuck, board, lead.at, lead.reason)
  }

  var has_news = false
  for finding in found {
    step = Step { at: lead.at, reason: lead.reason, finding }
    if step.is_news(puzzle, board) {
      step.apply(edit board)
      has_news = true
    }
  }

  has_news
}

spec fn loses_no_solution(puzzle: Puzzle, before: Board, after: Board) -> Bool {
  every answer: List<Button> {
    if obeys_rules(puzzle, answer) and agrees(before, answer) { agrees(after, answer) }
  }
}

// Deduction can't get further than a right board that's stuck, if it starts behind that one.
spec fn passes_no_dead_end(puzzle: Puzzle, before: Board, after: Board) -> Bool {
  every answer: List<Button> {
    every stuck: Board {
      if leads_on(puzzle, answer, stuck, before) and is_stuck(puzzle, stuck) {
        leads_on(puzzle, answer, stuck, after)
      }
    }
  }
}

// A puzzle with its one solution. There's no way to make this for a puzzle that has two.
pub type Solved { pub readonly puzzle: Puzzle, pub readonly answer: List<Button> }
  claim obeys_rules(@puzzle, @answer)
  claim every other: List<Button> {
    if obeys_rules(@puzzle, other) { other == @answer }
  }
  // A player never has to guess, whichever right moves they've made so far.
  claim never_sticks(@puzzle, @answer)

// Returns none if deduction gets stuck, or if the clues contradict each other.
pub fn solve(puzzle: Puzzle, reach: Int) -> Solved? {
  claim if result is some(solved) { solved.puzzle == puzzle }

  var board = Board(puzzle.size())
  work_out(puzzle, edit board, reach)
  answer = try board.full_tray()
  if puzzle.is_solved_by(answer) { Solved { puzzle, answer } } else { none }
}

// A compartment has room for one pin of each feature, and that's the one that's drawn.
pub proof fn no_pin_is_hidden(solved: Solved) {
  claim every anchor in solved.puzzle.anchors {
    solved.puzzle.anchored(anchor.at, anchor.trait.feature) == anchor.trait
  }
}

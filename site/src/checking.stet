// Judges the buttons that are in the tray by the clues, and not by the answer, so it gives nothing
// away.
import ./board { Board, agrees }
import ./button { Button, Feature }
import ./puzzle { Anchor, Divider, Puzzle, obeys_rules }
import ./solver { Solved }

pub type Standing = open | met | broken

// A divider is open until there's a button on each side of it.
pub fn standing(board: Board, divider: Divider) -> Standing {
  (a, b) = pair_at(board, divider) else return :open
  if divider.suits(a, b) { :met } else { :broken }
}

fn pair_at(board: Board, divider: Divider) -> (Button, Button)? {
  (try board.occupant(divider.first), try board.occupant(divider.second))
}

// The features that really match across a divider, or none while it's open.
pub fn matches_across(board: Board, divider: Divider) -> List<Feature>? {
  (a, b) = try pair_at(board, divider)
  Feature.all.filter(feature => a.get(feature) == b.get(feature))
}

pub fn is_broken(board: Board, anchor: Anchor) -> Bool {
  board.occupant(anchor.at) is some(button) and not button.has(anchor.trait)
}

pub fn is_won(solved: Solved, board: Board) -> Bool {
  claim result
    == (board.placed.size == solved.answer.size
      and every at, button in solved.answer { board.placed[at] == some(button) })

  board.full_tray() is some(tray) and solved.puzzle.is_solved_by(tray)
}

// A player who's on the right track is never told that something is broken.
pub proof fn no_false_alarms(puzzle: Puzzle, board: Board, answer: [Button]) {
  require obeys_rules(puzzle, answer) and agrees(board, answer)
  claim every divider in puzzle.dividers { standing(board, divider) != :broken }
  claim every anchor in puzzle.anchors { not is_broken(board, anchor) }
}

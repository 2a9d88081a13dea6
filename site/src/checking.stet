// Judges the buttons that are in the tray by the clues, and not by the answer, so it gives nothing
// away.
import ./board { Board, agrees }
import ./button { Button, Feature, shared_count }
import ./fitting { fits }
import ./puzzle { Anchor, Divider, Puzzle, obeys_rules }
import ./solver { Solved }

pub type Standing = open | met | broken

// A divider is open until there's a button on each side of it.
pub fn standing(board: Board, divider: Divider) -> Standing {
  claim result == match (board.occupant(divider.first), board.occupant(divider.second)) {
    (some(a), some(b)) => if shared_count(a, b) == divider.count { Standing.met } else { :broken }
    else => :open
  }

  (a, b) = pair_at(board, divider) else return :open
  if divider.suits(a, b) { :met } else { :broken }
}

fn pair_at(board: Board, divider: Divider) -> (Button, Button)? {
  (try board.occupant(divider.first), try board.occupant(divider.second))
}

// The features that really match across a divider, or none while it's open.
pub fn matches_across(board: Board, divider: Divider) -> List<Feature>? {
  claim (result is none) == (standing(board, divider) == :open)
  claim if result is some(features) {
    (features.size == divider.count) == (standing(board, divider) == :met)
  }

  (a, b) = try pair_at(board, divider)
  Feature.all.filter(feature => a.get(feature) == b.get(feature))
}

pub fn is_broken(board: Board, anchor: Anchor) -> Bool {
  claim result == any at, occupant in board.placed {
    at == anchor.at and occupant is some(button) and not button.has(anchor.trait)
  }

  board.occupant(anchor.at) is some(button) and not button.has(anchor.trait)
}

pub fn is_won(solved: Solved, board: Board) -> Bool {
  claim result
    == (board.placed.size == solved.answer.size
      and every at, button in solved.answer { board.placed[at] == some(button) })

  board.full_tray() is some(tray) and solved.puzzle.is_solved_by(tray)
}

// A player who's on the right track is never told that something is broken.
pub proof fn no_false_alarms(puzzle: Puzzle, board: Board, answer: [Button]) {
  require obeys_rules(puzzle, answer) and agrees(board, answer)
  claim every divider in puzzle.dividers { standing(board, divider) != :broken }
  claim every anchor in puzzle.anchors { not is_broken(board, anchor) }
}

spec fn shows_a_breach(puzzle: Puzzle, board: Board) -> Bool {
  (any divider in puzzle.dividers { standing(board, divider) == :broken })
    or (any anchor in puzzle.anchors { is_broken(board, anchor) })
}

// A player who has put in every button is never left with no win and no reason.
pub proof fn a_full_tray_is_won_or_shows_why_not(solved: Solved, board: Board) {
  require board.placed.size == solved.puzzle.size()
  require every occupant in board.placed {
    occupant is some(button) and solved.puzzle.handful.has(button)
  }

  require every button in solved.puzzle.handful { board.placed.has(button) }
  claim is_won(solved, board) == not shows_a_breach(solved.puzzle, board)
}

// A button that's lit can be put in, and none of that compartment's clues will object.
pub proof fn what_fits_breaks_nothing(
  puzzle: Puzzle,
  before: Board,
  after: Board,
  at: Size,
  button: Button,
) {
  require at < before.placed.size == puzzle.size()
  require fits(puzzle, before, at, button)
    and after.placed == before.placed.with_item_at(at, button)
  claim every anchor in puzzle.anchors {
    if anchor.at == at { not is_broken(after, anchor) }
  }

  claim every divider in puzzle.dividers {
    if at == divider.first or at == divider.second { standing(after, divider) != :broken }
  }
}

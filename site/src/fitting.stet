// Which buttons still fit a compartment, going by what can be seen in the tray.
import ./board { Board, agrees }
import ./button { Button }
import ./puzzle { Divider, Puzzle, obeys_rules }

// Whether the button has all that's anchored and noted in the compartment.
pub fn suits_notes(puzzle: Puzzle, board: Board, at: Size, button: Button) -> Bool {
  puzzle.anchors.all(anchor => anchor.at != at or button.has(anchor.trait))
    and board.notes.all(note => note.at != at or note.is_true_of(button))
}

// Whether the button shares the right number of features with each neighbor that's been placed.
pub fn suits_neighbors(puzzle: Puzzle, board: Board, at: Size, button: Button) -> Bool {
  require board.placed.size == puzzle.size()

  puzzle.dividers.all(divider => {
    across = divider.across_from(at) else return true
    neighbor = board.placed[across] else return true
    divider.suits(button, neighbor)
  })
}

pub fn fits(puzzle: Puzzle, board: Board, at: Size, button: Button) -> Bool {
  require board.placed.size == puzzle.size()

  suits_notes(puzzle, board, at, button) and suits_neighbors(puzzle, board, at, button)
}

// The buttons that aren't in the tray.
pub fn spill(puzzle: Puzzle, board: Board) -> List<Button> {
  puzzle.handful.filter(button => not board.placed.has(button))
}

// The buttons that could end up in a compartment. Once it's filled, that's just the one.
pub fn shortlist(puzzle: Puzzle, board: Board, at: Size) -> List<Button> {
  require at < board.placed.size == puzzle.size()

  if board.placed[at] is some(button) { return [button] }
  spill(puzzle, board).filter(button => fits(puzzle, board, at, button))
}

// While the player has made no mistake, the right button is never dimmed.
pub proof fn the_right_button_fits(puzzle: Puzzle, board: Board, answer: [Button], at: Size) {
  require obeys_rules(puzzle, answer) and agrees(board, answer) and at < answer.size
  claim suits_notes(puzzle, board, at, answer[at])
  claim fits(puzzle, board, at, answer[at])
  claim shortlist(puzzle, board, at).has(answer[at])
}

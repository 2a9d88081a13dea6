// Which buttons still fit a compartment, going by what can be seen in the tray.
import ./board { Board, Cross, agrees }
import ./button { Button, shared_count }
import ./puzzle { Divider, Puzzle, has_no_repeats, obeys_rules }

// The two reasons for dimming a button. These are stated apart from the code that they judge.
pub spec fn defies_a_mark(puzzle: Puzzle, board: Board, at: Size, button: Button) -> Bool {
  (any anchor in puzzle.anchors { anchor.at == at and not button.has(anchor.trait) })
    or (any note in board.notes { note.at == at and button.has(note.trait) != note.is_present })
    or (any cross in board.crosses { cross.at == at and cross.button == button })
}

pub spec fn defies_a_number(puzzle: Puzzle, board: Board, at: Size, button: Button) -> Bool {
  any divider in puzzle.dividers {
    (divider.first == at and miscounts(button, board.placed[divider.second], divider.count))
      or (divider.second == at and miscounts(button, board.placed[divider.first], divider.count))
  }
}

spec fn miscounts(button: Button, neighbor: Button?, count: Int) -> Bool {
  neighbor is some(other) and shared_count(button, other) != count
}

// Whether the button has all that's anchored and noted in the compartment, and isn't crossed out.
pub fn suits_marks(puzzle: Puzzle, board: Board, at: Size, button: Button) -> Bool {
  claim result == not defies_a_mark(puzzle, board, at, button)

  puzzle.anchors.all(anchor => anchor.at != at or button.has(anchor.trait))
    and board.notes.all(note => note.at != at or note.is_true_of(button))
    and not board.crosses.has(Cross { at, button })
}

// Whether the button shares the right number of features with each neighbor that's been placed.
pub fn suits_neighbors(puzzle: Puzzle, board: Board, at: Size, button: Button) -> Bool {
  require board.placed.size == puzzle.size()
  claim result == not defies_a_number(puzzle, board, at, button)

  puzzle.dividers.all(divider => {
    across = divider.across_from(at) else return true
    neighbor = board.placed[across] else return true
    divider.suits(button, neighbor)
  })
}

pub fn fits(puzzle: Puzzle, board: Board, at: Size, button: Button) -> Bool {
  require board.placed.size == puzzle.size()
  claim result
    == not (defies_a_mark(puzzle, board, at, button) or defies_a_number(puzzle, board, at, button))

  suits_marks(puzzle, board, at, button) and suits_neighbors(puzzle, board, at, button)
}

// The buttons that aren't in the tray.
pub fn spill(puzzle: Puzzle, board: Board) -> List<Button> {
  claim has_no_repeats(result)
  claim every button: Button {
    result.has(button) == (puzzle.handful.has(button) and not board.placed.has(button))
  }

  puzzle.handful.filter(button => not board.placed.has(button))
}

// The buttons that could end up in a compartment. Once it's filled, that's just the one.
pub fn shortlist(puzzle: Puzzle, board: Board, at: Size) -> List<Button> {
  require at < board.placed.size == puzzle.size()
  claim has_no_repeats(result) and result.size <= puzzle.size()
  claim if board.placed[at] is some(occupant) {
    result == [occupant]
  } else {
    every button: Button {
      result.has(button) == (spill(puzzle, board).has(button) and fits(puzzle, board, at, button))
    }
  }

  if board.placed[at] is some(button) { return [button] }
  spill(puzzle, board).filter(button => fits(puzzle, board, at, button))
}

// While the player has made no mistake, the right button is never dimmed.
pub proof fn the_right_button_fits(puzzle: Puzzle, board: Board, answer: [Button], at: Size) {
  require obeys_rules(puzzle, answer) and agrees(board, answer) and at < answer.size
  claim suits_marks(puzzle, board, at, answer[at])
  claim fits(puzzle, board, at, answer[at])
  claim shortlist(puzzle, board, at).has(answer[at])
}

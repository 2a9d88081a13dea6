import ./button { Trait }
import ./samples { berry, cherry, solved_sample, tile }
import ./setter { Level }
import ./shelf { Seed }

fn sample_hint(board: Board) -> Hint? { next_hint(solved_sample(), board) }

test "a wrong button is pointed out first, then a wrong note, and then a step" {
  var board = Board(4)
  board.write(Note { at: 0, trait: :red, is_present: true })
  board.write(Note { at: 2, trait: :large, is_present: false })
  board.place(0, cherry)
  board.place(3, berry)
  expect sample_hint(board) == :wrong_button(3, berry)
  board.place(3, tile)
  expect sample_hint(board) == :wrong_note(Note { at: 2, trait: :large, is_present: false })
  board.rub_out(2, :large)
  expect sample_hint(board) is some(:step(_))
}

test "a wrong cross is pointed out before any step, even under its button, and comes off alone" {
  (right, wrong) = (Cross { at: 0, button: tile }, Cross { at: 0, button: cherry })
  var board = Board(4)
  for cross in [right, wrong] { board.cross_out(cross) }
  if each(false, true) { board.place(0, cherry) }
  expect sample_hint(board) == :wrong_cross(wrong)
  Hint.wrong_cross(wrong).apply(edit board)
  expect board.crosses == [right] and sample_hint(board) is some(:step(_))
}

type Scribble =
  | place(at: u8, button: u8)
  | note(at: u8, trait: Trait, is_present: Bool)
  | cross(at: u8, button: u8)

test "hints finish any tray, whatever the player has done to it" (
  level: Level,
  seed: Seed,
  scribbles: List<Scribble>,
) {
  set_time_limit(5m)
  solved = setter.set(level, seed)
  size = level.size()
  var board = Board(size)
  for scribble in scribbles {
    match scribble {
      :place(at, button) => board.place(at % size, solved.puzzle.handful[button % size])
      :note(at, trait, is_present) => board.write(Note { at: at % size, trait, is_present })
      :cross(at, button) =>
        board.cross_out(Cross { at: at % size, button: solved.puzzle.handful[button % size] })
    }
  }

  while next_hint(solved, board) is some(hint) {
    before = copy board
    hint.apply(edit board)
    expect board != before
  }

  expect board.full_tray() == solved.answer
}

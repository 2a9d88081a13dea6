import ./board { Note }
import ./samples { berry, cherry, daisy, sample, tile }

test "an anchor narrows only its own compartment" {
  expect shortlist(sample, Board(4), 0) == [tile, cherry]
  expect shortlist(sample, Board(4), 1) == [tile, daisy, cherry, berry]
}

test "a note keeps the buttons with a trait, and a no keeps the rest" {
  var board = Board(4)
  board.write(Note { at: 1, trait: :round, is_present: true })
  board.write(Note { at: 2, trait: :round, is_present: false })
  expect shortlist(sample, board, 1) == [cherry, berry]
  expect shortlist(sample, board, 2) == [tile, daisy]
}

test "a placed button leaves the spill, and its numbers narrow the compartments on each side" {
  var board = Board(4)
  board.place(2, daisy)
  expect spill(sample, board) == [tile, cherry, berry]
  expect shortlist(sample, board, 0) == [cherry]
  expect shortlist(sample, board, 1) == [tile, cherry, berry]
  expect shortlist(sample, board, 2) == [daisy]
  expect shortlist(sample, board, 3) == [tile]
}

test "a cross rules out its one button, in its one compartment" {
  var board = Board(4)
  board.cross_out(Cross { at: 1, button: daisy })
  expect shortlist(sample, board, 1) == [tile, cherry, berry]
  expect shortlist(sample, board, 2) == [tile, daisy, cherry, berry]
  expect not suits_marks(sample, board, 1, daisy)
}

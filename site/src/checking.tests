import random
import ./samples { berry, cherry, daisy, sample, solved_sample, tile }

test "a divider is open, and then met or broken" {
  three = sample.dividers[0]
  var board = Board(4)
  board.place(0, cherry)
  expect standing(board, three) == :open and matches_across(board, three) is none
  board.place(1, berry)
  expect standing(board, three) == :met
  board.place(1, tile)
  expect standing(board, three) == :broken and matches_across(board, three) == [:color]
}

test "a full tray is won, or else it shows something that's broken" (seed: u16) {
  solved = solved_sample()
  var buttons: List<Button> = [cherry, berry, daisy, tile]
  var rng = random.new(seed)
  rng.shuffle(edit buttons)

  var board = Board(4)
  for at, button in buttons { board.place(at, button) }
  shows_breach = sample.dividers.any(it => standing(board, it) == :broken)
    or sample.anchors.any(it => is_broken(board, it))
  expect is_won(solved, board) == not shows_breach
}

import ./button { whole_tin }
import ./samples { berry, cherry, daisy, sample, sample_answer, tile }

const no_clues = Puzzle { ..sample, dividers: [], anchors: [] }

expect sample.is_solved_by(sample_answer)

test "every button has to be used, and only once" {
  expect no_clues.is_solved_by([berry, tile, cherry, daisy])
  expect not no_clues.is_solved_by([berry, tile, cherry])
  expect not no_clues.is_solved_by([berry, tile, cherry, cherry])
  expect not no_clues.is_solved_by([berry, tile, cherry, Button { ..daisy, color: :green }])
}

test "a divider's number is exact, and not a least or a most" (count: u8) {
  puzzle = Puzzle { ..no_clues, dividers: [Divider { first: 2, second: 3, count }] }
  expect puzzle.is_solved_by(sample_answer) == (count == 1)
}

test "a button has to have the traits that are anchored in its compartment" {
  anchored = Puzzle { ..sample, dividers: [] }
  expect anchored.is_solved_by([cherry, daisy, berry, tile])
  expect not anchored.is_solved_by([berry, cherry, daisy, tile])
}

fn can_be_numbered(walls: [(Size, Size)]) -> Bool {
  dividers = walls.map(((first, second)) => Divider { first, second, count: 1 })
  can_be_drawn(3, whole_tin[..6], dividers)
}

test "a number needs a wall of its own, between compartments that touch" {
  expect can_be_numbered([(0, 1), (1, 2), (3, 4), (4, 5), (0, 3), (1, 4), (2, 5)])
  expect not can_be_numbered([each((0, 2), (0, 4), (1, 3), (2, 3), (1, 0), (1, 1), (3, 6))])
  expect not can_be_numbered([(0, 1), (1, 4), (0, 1)])
}

test "a handful has to fill its rows, with no button twice" {
  expect can_be_drawn(2, [cherry, berry, daisy, tile], [])
  expect not can_be_drawn(3, [cherry, berry, daisy, tile], [])
  expect not can_be_drawn(2, [cherry, berry, daisy, cherry], [])
}

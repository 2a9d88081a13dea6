import ./samples { berry, cherry, daisy, sample, sample_answer, tile }

const no_clues = Puzzle { ..sample, dividers: [], anchors: [] }

expect sample.is_solved_by(sample_answer)

test "every button has to be used, and only once" {
  expect no_clues.is_solved_by([berry, tile, cherry, daisy])
  expect not no_clues.is_solved_by([berry, tile, cherry])
  expect not no_clues.is_solved_by([berry, tile, cherry, cherry])
  expect not no_clues.is_solved_by([berry, tile, cherry, Button { ..daisy, color: :green }])
}

test "a divider's number is exact, and not a least or a most" (count: u8) {
  puzzle = Puzzle { ..no_clues, dividers: [Divider { first: 2, second: 3, count }] }
  expect puzzle.is_solved_by(sample_answer) == (count == 1)
}

test "a button has to have the traits that are anchored in its compartment" {
  anchored = Puzzle { ..sample, dividers: [] }
  expect anchored.is_solved_by([cherry, daisy, berry, tile])
  expect not anchored.is_solved_by([berry, cherry, daisy, tile])
}

import ./button { Trait }
import ./puzzle { Anchor }
import ./samples { sample, sample_answer }

expect solve(sample, 0)?.answer == sample_answer

test "a puzzle whose buttons can be swapped isn't solved" {
  expect solve(Puzzle { ..sample, dividers: [], anchors: sample.anchors }, 16) is none
  expect solve(
    Puzzle { ..sample, dividers: [sample.dividers[0]], anchors: [sample.anchors[1]] },
    16,
  ) is none
}

test "a puzzle whose clues contradict each other isn't solved" {
  at = each(0..4)
  trait = each(Trait.all)
  puzzle = Puzzle { ..sample, anchors: sample.anchors + [Anchor { at, trait }] }
  expect (solve(puzzle, 16) is none) == not sample_answer[at].has(trait)
}

test "pairing is tried only within reach" {
  puzzle = Puzzle { ..sample, anchors: [sample.anchors[0]] }
  expect solve(puzzle, 0) is none
  expect solve(puzzle, 2)?.answer == sample_answer
}

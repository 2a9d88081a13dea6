import ./board { Note }
import ./button { Trait }
import ./deduction { Reason }
import ./hint { next_hint }
import ./samples { berry, cherry, daisy, sample, tile }
import ./setter { Level }

const three = sample.dividers[0]
const zero = sample.dividers[1]
const one = sample.dividers[2]

fn noted(traits: [(Size, Trait)]) -> Board {
  var board = Board(4)
  for (at, trait) in traits { board.write(Note { at, trait, is_present: true }) }
  board
}

fn explained(board: Board, at: Size, reason: Reason, finding: Finding) -> Text {
  step = Step { at, reason, finding }
  expect route.follows(sample, board, step)
  explain(sample, board, :step(step))
}

test "a nudge names the feature and the number, but not the answer" {
  step = Step { at: 2, reason: :counting(zero), finding: :feature(:red, false) }
  expect nudge(sample, :step(step)) == "Think about the color of A2, and the 0 between A1 and A2."
}

test "counting says which features match, or which differ" {
  expect explained(Board(4), 2, :counting(zero), :feature(:red, false))
    == "The 0 means that A1 and A2 share nothing. A1 is red. So A2 isn't red."
  expect explained(noted([(2, :large), (3, :large)]), 2, :counting(one), :feature(:square, false))
    == "A2 and B2 already match in size, which uses up their 1. B2 is square. So A2 isn't square."

  var board = noted([(1, :blue), (0, :two_holes)])
  expect explained(board, 1, :counting(three), :feature(:two_holes, true))
    == "A1 and B1 differ in color, so their 3 needs all else to match. A1 has two holes. So B1 has two holes."
  board.write(Note { at: 0, trait: :flower, is_present: false })
  expect explained(board, 1, :counting(three), :feature(:flower, false))
    == "A1 and B1 differ in color, so their 3 needs all else to match. A1 isn't a flower. So B1 isn't a flower."
}

test "the spill's explanation names what narrowed it" {
  expect explained(Board(4), 1, :spill, :feature(:green, false))
    == "There are 4 buttons in the tin, and none of them is green. So B1 isn't green."
  var board = noted([(1, :small)])
  expect explained(board, 1, :spill, :feature(:round, true))
    == "Going by your notes, 2 buttons fit B1, and each of them is round. So B1 is round."
  board.place(2, daisy)
  expect explained(board, 0, :spill, :button(cherry))
    == "Going by what's pinned and the 0 with A2, just one button fits A1. So A1 takes the small red round button with two holes."
}

test "pairing tags the buttons on both sides" {
  expect explained(Board(4), 2, :pairing(zero), :feature(:three_holes, false))
    == "Only the 2 buttons tagged A1 fit there. To share nothing with one of those, A2 needs one of the 2 tagged A2, and none of them has three holes. So A2 doesn't have three holes."
  step = Step { at: 1, reason: :pairing(three), finding: :button(berry) }
  expect tags(sample, Board(4), :step(step)) == tag_all([berry], 1) + tag_all([tile, cherry], 0)
}

test "every hint of a whole game can be put into words, and tags only buttons in the spill" {
  solved = setter.set(each(Level.all), each(0..4))
  puzzle = solved.puzzle
  var board = Board(puzzle.size())
  while next_hint(solved, board) is some(hint) {
    place = place_name(puzzle, hint.at())
    expect nudge(puzzle, hint).contains(place)
      and explain(puzzle, board, hint).contains("So {place} ")
    expect tags(puzzle, board, hint).all(tag => board.home_of(tag.button) is none)
    hint.apply(edit board)
  }
}

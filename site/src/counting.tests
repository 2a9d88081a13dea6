import ./samples { cherry, sample }

const unknown = Outline { traits: Trait.all }

// An outline in which these traits are settled, and the other features are open.
fn known(traits: [Trait]) -> Outline {
  Outline { traits: Trait.all.filter(it => not traits.any(other => rules_out(other, true, it))) }
}

test "an outline follows anchors and notes, until a button is placed" {
  var board = Board(4)
  board.write(Note { at: 0, trait: :small, is_present: false })
  expect Feature.all.map(it => outline(sample, board, 0).settled(it)) == [:red, none, :large, none]
  board.place(0, cherry)
  expect outline(sample, board, 0).traits == [:red, :round, :small, :two_holes]
}

test "across a 0, whatever is on one side isn't on the other" {
  expect verdict(unknown, known([:red]), 0, :red) == false
  expect verdict(unknown, known([:red]), 0, :blue) is none
  expect verdict(unknown, known([:red]), 1, :red) is none
}

test "once a 1 has its match, the other features differ" {
  here = known([:round])
  across = known([:round, :large])
  expect verdict(here, across, 1, :large) == false
  expect verdict(here, across, 1, :round) is none
  expect verdict(here, across, 2, :large) is none
}

test "once a 3 has its difference, the other features match" {
  here = known([:blue])
  across = known([:red, :flower])
  expect verdict(here, across, 3, :flower) == true
  expect verdict(here, across, 3, :square) == false
  expect verdict(here, across, 3, :small) is none
  expect verdict(here, across, 2, :flower) is none
}

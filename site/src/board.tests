import ./button { Feature }
import ./samples { berry, cherry, daisy }

test "a button from the spill takes the place of the one that was there" {
  var board = Board(3)
  board.place(1, cherry)
  board.place(1, berry)
  expect board.placed == [none, berry, none]
  board.put_back(1)
  expect board.is_blank()
}

test "a button that's in the tray moves, or swaps with another" {
  var board = Board(3)
  board.place(0, cherry)
  board.place(1, daisy)
  board.place(2, cherry)
  expect board.placed == [none, daisy, cherry]
  board.place(1, cherry)
  expect board.placed == [none, cherry, daisy]
}

test "a note replaces only the notes that it contradicts" {
  var board = Board(2)
  board.write(Note { at: 0, trait: :blue, is_present: true })
  board.write(Note { at: 1, trait: :blue, is_present: true })
  board.write(Note { at: 0, trait: :round, is_present: true })
  board.write(Note { at: 0, trait: :green, is_present: false })
  board.write(Note { at: 0, trait: :red, is_present: false })
  board.write(Note { at: 0, trait: :red, is_present: true })
  expect Feature.color.traits().map(it => board.noted(0, it)) == [true, none, false, none]
  expect board.noted(0, :round) == true and board.noted(1, :blue) == true
}

test "rubbing out a note leaves the same note in another compartment" {
  var board = Board(2)
  for at in 0..2 { board.write(Note { at, trait: :small, is_present: true }) }
  board.rub_out(0, :small)
  expect board.notes == [Note { at: 1, trait: :small, is_present: true }]
}

test "a cross is made once, outlasts every move of a button, and comes off alone" {
  (first, second) = (Cross { at: 0, button: cherry }, Cross { at: 1, button: cherry })
  var board = Board(2)
  for cross in [first, second, first] { board.cross_out(cross) }
  expect not board.is_blank()

  board.place(0, cherry)
  board.place(1, cherry)
  board.put_back(1)
  expect board.crosses == [first, second]
  board.take_off(first)
  expect board.crosses == [second]
}

test "every cross reads back as it was saved" (at: Size) {
  for button in whole_tin {
    cross = Cross { at, button }
    expect json.try_decode<Cross>(json.encode(cross)) == cross
  }
}

// Saved crosses go by the order of `whole_tin`, so that can't change.
test "a saved cross names the button that it always has" {
  expect json.try_decode<List<Cross>>("[[4,0],[0,54],[15,35]]") == [
    Cross { at: 4, button: cherry },
    Cross { at: 0, button: berry },
    Cross { at: 15, button: daisy },
  ]
  expect json.try_decode<Cross>("[0,72]") is none
}

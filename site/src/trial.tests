import ./board { Note }
import ./samples { berry, cherry, daisy, sample_answer, solved_sample, tile }

// A trial that begins with the cherry in the first compartment, and a note and a cross in the last.
fn begun() -> Position {
  var board = Board(4)
  board.place(0, cherry)
  board.write(Note { at: 3, trait: :red, is_present: true })
  board.cross_out(Cross { at: 3, button: daisy })
  var position = Position(board)
  position.try_an_idea(solved_sample())
  position
}

fn play(edit position: Position, make_change: fn(edit Board)) {
  var board = copy position.board
  make_change(edit board)
  position.move_to(solved_sample(), board)
}

test "Unpick brings back what a trial moved, replaced or took off, and Keep doesn't" {
  var position = begun()
  play(edit position, it => it.place(1, cherry))
  play(edit position, it => it.write(Note { at: 3, trait: :blue, is_present: true }))
  position.try_an_idea(solved_sample())
  play(edit position, it => it.take_off(Cross { at: 3, button: daisy }))

  var kept = copy position
  kept.keep()
  expect kept == Position(position.board)
  position.unpick()
  expect position == Position(begun().board)
}

test "a guess is a first move that puts a button from the tin into an empty compartment" {
  var position = begun()
  play(edit position, it => it.put_back(2))
  play(edit position, it => it.place(1, tile))
  play(edit position, it => it.put_back(1))
  play(edit position, it => it.place(2, berry))
  position.unpick_and_cross_out()

  var expected = begun().board
  expected.cross_out(Cross { at: 1, button: tile })
  expect position == Position(expected)
}

test "no other first move is a guess, even once it's been reversed by hand" {
  var position = begun()
  match each("moves", "replaces", "puts back", "notes", "crosses") {
    "moves" => play(edit position, it => it.place(1, cherry))
    "replaces" => play(edit position, it => it.place(0, tile))
    "puts back" => play(edit position, it => it.put_back(0))
    "notes" => play(edit position, it => it.rub_out(3, :red))
    else => play(edit position, it => it.cross_out(Cross { at: 1, button: tile }))
  }

  play(edit position, it => it = begun().board)
  play(edit position, it => it.place(2, daisy))
  before = copy position
  position.unpick_and_cross_out()
  expect position.guess() is none and position == before
}

test "solving the tray keeps the trial, and a solved tray can't begin one" {
  var position = begun()
  for at, button in sample_answer { play(edit position, it => it.place(at, button)) }
  position.try_an_idea(solved_sample())
  expect position.trial is none and position.board.full_tray() == sample_answer
}

test "a trial reads back as it was saved, unless its guess is outside the tray" {
  var position = begun()
  play(edit position, it => it.place(1, tile))
  text = json.encode(position.trial)
  expect json.try_decode<Trial>(text) == position.trial
  expect json.try_decode<Trial>(text.replace("[1,", "[4,")) is none
}

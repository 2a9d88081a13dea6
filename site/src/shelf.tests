import ./board { Note }
import ./button { Button }
import ./samples { cherry, sample }

const today = 20270108

fn begun(level: Level, seed: Seed) -> Game {
  var board = Board(4)
  board.place(0, cherry)
  Game { deal: Deal { level, seed }, board }
}

test "a level resumes its latest game only while that's unfinished" {
  var shelf = Shelf {}
  expect shelf.resume(shelf.latest_level(), today) == Deal { level: :thimble, seed: today }
  shelf.keep(begun(:thimble, 7))
  shelf.keep(begun(:heirloom, 8))
  expect shelf.latest_level() == :heirloom and shelf.resume(:thimble, today).seed == 7
  shelf.keep(Game { ..begun(:thimble, 7), is_won: true })
  expect shelf.games.size == 2 and shelf.resume(:thimble, today).seed == today
}

test "a full shelf drops the game that was played longest ago" {
  var shelf = Shelf {}
  for seed in 0..100 { shelf.keep(begun(:thimble, seed)) }
  shelf.keep(begun(:thimble, 0))
  shelf.keep(begun(:thimble, 100))
  seeds = shelf.games.map(game => game.deal.seed)
  expect seeds.size == 100 and seeds.has(0) and not seeds.has(1)
}

test "a saved board that has a stranger's button is set aside" {
  var game = begun(:thimble, 7)
  expect Shelf { games: [game] }.game(game.deal, sample) == game
  game.board.place(1, Button { ..cherry, color: :green })
  expect Shelf { games: [game] }.game(game.deal, sample).board.is_blank()
}

test "saved text with one button in two compartments isn't read" {
  button = json.encode(cherry)
  expect json.try_decode<Board>("\{\"placed\":[{button},null],\"notes\":[]}") is not none
  expect json.try_decode<Board>("\{\"placed\":[{button},{button}],\"notes\":[]}") is none
}

test "saved text with two notes about one trait isn't read" {
  note = json.encode(Note { at: 0, trait: :red, is_present: true })
  other = json.encode(Note { at: 0, trait: :red, is_present: each(true, false) })
  expect json.try_decode<Board>("\{\"placed\":[null],\"notes\":[{other}]}") is not none
  expect json.try_decode<Board>("\{\"placed\":[null],\"notes\":[{note},{other}]}") is none
}

test "a hint can be taken whatever count was saved" {
  game = Game { ..begun(:thimble, 7), hints_taken: 1 << 56 }
  var shelf = Shelf { games: [game] }
  shelf.record_hint(game.deal, sample, game.board)
  expect shelf.games == [game]
}

import random
import ./board { Cross, Note }
import ./button { Button, Trait }
import ./samples { cherry, sample, solved_sample }

const today = 20270108

fn begun(level: Level, seed: Seed) -> Game {
  var board = Board(4)
  board.place(0, cherry)
  Game { deal: Deal { level, seed }, board }
}

test "a level resumes its latest game only while that's unfinished" {
  var shelf = Shelf {}
  expect shelf.resume(shelf.latest_level(), today) == Deal { level: :thimble, seed: today }
  shelf.keep(begun(:thimble, 7))
  shelf.keep(begun(:heirloom, 8))
  expect shelf.latest_level() == :heirloom and shelf.resume(:thimble, today).seed == 7
  shelf.keep(Game { ..begun(:thimble, 7), is_won: true })
  expect shelf.games.size == 2 and shelf.resume(:thimble, today).seed == today
}

test "a full shelf drops the game that was played longest ago" {
  var shelf = Shelf {}
  for seed in 0..100 { shelf.keep(begun(:thimble, seed)) }
  shelf.keep(begun(:thimble, 0))
  shelf.keep(begun(:thimble, 100))
  seeds = shelf.games.map(game => game.deal.seed)
  expect seeds.size == 100 and seeds.has(0) and not seeds.has(1)
}

type Tray = buttons | notes | crosses | trial | solved | blank

fn trying(board: Board) -> Position {
  var position = Position(board)
  position.try_an_idea(solved_sample())
  position
}

fn left_with(tray: Tray, seed: Seed) -> Game {
  var board = Board(6)
  if tray is :buttons | :solved { board.place(0, cherry) }
  if tray == :notes { board.write(Note { at: 0, trait: :red, is_present: false }) }
  if tray == :crosses { board.cross_out(Cross { at: 0, button: cherry }) }
  trial = if tray == :trial { trying(board).trial } else { none }
  Game {
    deal: Deal { level: :thimble, seed },
    board,
    trial,
    hints_taken: 1,
    is_won: tray == :solved,
  }
}

fn seeds_of(games: [Game]) -> List<Int> { games.map(game => Int(game.deal.seed)) }

fn seeds_from(first: Int, last: Int) -> List<Int> {
  List.filled_by(last - first + 1, index => first + index)
}

test "a game that changes its kind pushes off the oldest of its new kind, and only that" {
  var shelf = Shelf {}
  for seed in 0..100 { shelf.keep(left_with(:notes, seed)) }
  for seed in 100..200 { shelf.keep(left_with(:solved, seed)) }
  expect seeds_of(shelf.games) == seeds_from(0, 199)

  if each(true, false) {
    shelf.keep(left_with(each(Tray.solved, Tray.blank), 99))
    expect seeds_of(shelf.games) == seeds_from(0, 98) + seeds_from(101, 199) + [99]
  } else {
    shelf.keep(left_with(each(Tray.buttons, Tray.notes, Tray.crosses, Tray.trial), 199))
    expect seeds_of(shelf.games) == seeds_from(1, 199)
  }
}

test "a level goes on with an earlier unfinished game once its later solved one is pushed off" {
  var shelf = Shelf {}
  shelf.keep(begun(:heirloom, 1))
  shelf.keep(Game { ..begun(:heirloom, 2), is_won: true })
  for seed in 0..99 { shelf.keep(left_with(:solved, seed)) }
  expect shelf.resume(:heirloom, today).seed == today
  shelf.keep(left_with(:solved, 99))
  expect shelf.resume(:heirloom, today).seed == 1
}

// Generated lists are too short to fill a shelf, so these are long runs from a few seeds.
test "the shelf agrees with a plain model that has a pile for each kind" {
  var rng = random.new(each(0..4))
  var shelf = Shelf {}, unfinished = List<Game>(), others = List<Game>(), dropped = 0
  for _ in 0..800 {
    tray = Tray.all[rng.below(Tray.all.size)]
    game = left_with(tray, rng.below(400))
    shelf.keep(game)

    unfinished.retain(it => it.deal != game.deal)
    others.retain(it => it.deal != game.deal)
    edit pile = if tray is :solved | :blank { others } else { unfinished }
    pile.push(game)
    if pile.size == 101 {
      _ = pile.remove(0)
      dropped += 1
    }

    expect shelf.unfinished() == unfinished.reversed()
    expect shelf.games.filter(it => not it.is_unfinished()) == others
  }

  expect dropped > 100
}

test "a game that was saved twice, or with the wrong size of tray, is listed as it would be loaded" {
  (first, second) = (left_with(:buttons, 1), left_with(:notes, 1))
  expect Shelf { games: [first, second, first] }.unfinished() == [first]
  expect Shelf { games: [left_with(:solved, 1), second] }.unfinished() == []
  expect Shelf { games: [begun(:thimble, 1), second] }.unfinished() == [second]
}

test "a saved board that has a stranger's button is set aside" {
  var game = begun(:thimble, 7)
  expect Shelf { games: [game] }.game(game.deal, sample) == game
  game.board.place(1, Button { ..cherry, color: :green })
  expect Shelf { games: [game] }.game(game.deal, sample).board.is_blank()
}

test "saved text with one button in two compartments isn't read" {
  button = json.encode(cherry)
  expect json.try_decode<Board>("\{\"placed\":[{button},null],\"notes\":[]}") is not none
  expect json.try_decode<Board>("\{\"placed\":[{button},{button}],\"notes\":[]}") is none
}

test "saved text with two notes about one trait isn't read" {
  note = json.encode(Note { at: 0, trait: :red, is_present: true })
  other = json.encode(Note { at: 0, trait: :red, is_present: each(true, false) })
  expect json.try_decode<Board>("\{\"placed\":[null],\"notes\":[{other}]}") is not none
  expect json.try_decode<Board>("\{\"placed\":[null],\"notes\":[{note},{other}]}") is none
}

test "a hint can be taken whatever count was saved" {
  game = Game { ..begun(:thimble, 7), hints_taken: 1 << 56 }
  var shelf = Shelf { games: [game] }
  shelf.record_hint(game.deal, sample, game.board)
  expect shelf.games == [game]
}

test "a move isn't saved over a trial that another tab has just begun" {
  deal = Deal { level: :thimble, seed: 7 }
  blank = Position(Board(4))
  var shelf = Shelf {}
  shelf.record_move(deal, solved_sample(), blank, trying(Board(4)))
  shelf.record_move(deal, solved_sample(), blank, begun(:thimble, 7).position())
  expect shelf.game(deal, sample).position() == trying(Board(4))
  expect shelf.resume(:thimble, today) == deal
}

test "a saved trial that began on another size of tray is set aside" {
  game = Game { ..begun(:thimble, 7), trial: trying(Board(6)).trial }
  expect Shelf { games: [game] }.game(game.deal, sample).position().is_blank()
}

// A browser gives a site about 5 MB, and only unfinished games can have a trial.
test "a full shelf of the fullest trays fits the browser's storage" {
  solved = setter.set(:heirloom, 1)
  var board = Board(16)
  for at, button in solved.puzzle.handful {
    board.place(at, button)
    for trait in Trait.all { board.write(Note { at, trait, is_present: false }) }
    for other in solved.answer { board.cross_out(Cross { at, button: other }) }
  }

  other = Game { deal: Deal { level: :heirloom, seed: 99_999_999 }, board }
  unfinished = Game { ..other, trial: trying(board).trial }
  expect unfinished.trial is not none and board.crosses.size == 256
  expect 100 * (json.encode(other).size + json.encode(unfinished).size) < 4_000_000
}

// The games that are kept between visits. A puzzle isn't saved, since its deal sets it again.
import json { Json }
import ./board { Board }
import ./checking { is_won }
import ./puzzle { Puzzle }
import ./setter { Level }
import ./solver { Solved }
import ./trial { Position, Trial }

pub type Seed = Int where 0 <= it <= 99_999_999

pub data Deal { level: Level, seed: Seed }
pub Deal is Json

pub data Game {
  deal: Deal,
  board: Board,
  trial: Trial? = none,
  hints_taken: Size = 0,
  is_won: Bool = false,
}

pub Game is Json

pub fn Game.position(self) -> Position { Position(@board, trial: @trial) }

fn Game.is_unfinished(self) -> Bool {
  claim result == is_left_unfinished(self)

  not @is_won and (not @board.is_blank() or @trial is not none)
}

// Its tray holds at least one button, note or cross, or has a trial on, and isn't solved.
spec fn is_left_unfinished(game: Game) -> Bool {
  marks = game.board.notes.size + game.board.crosses.size
  (game.board.placed.any(it => it is not none) or marks > 0 or game.trial is not none)
    and not game.is_won
}

// The game that was played last is at the end.
pub type Shelf { pub readonly games: List<Game> = [] }

pub fn Shelf.new(take games: List<Game> = []) -> Shelf { Shelf { games } }

// Unfinished games are one kind, and solved or blank ones are the other.
const most_of_a_kind = 100

// The saved game, or a new one if there's none that could have been played on this puzzle.
pub fn Shelf.game(self, deal: Deal, puzzle: Puzzle) -> Game {
  claim result.deal == deal and result.board.placed.size == puzzle.size()
  claim every occupant in result.board.placed {
    if occupant is some(button) { puzzle.handful.has(button) }
  }

  claim if result.trial is some(trial) { is_for(trial.start, puzzle) }

  // A saved game is never passed over, and nothing else is made up.
  claim if @games.any(game => is_playable(game, deal, puzzle)) {
    @games.has(result)
  } else {
    result.position().is_blank() and result.hints_taken == 0 and not result.is_won
  }

  claim never panics

  @games.first_where(game => game.deal == deal and game.belongs_to(puzzle))
    else Game { deal, board: Board(puzzle.size()) }
}

spec fn is_playable(game: Game, deal: Deal, puzzle: Puzzle) -> Bool {
  game.deal == deal
    and is_for(game.board, puzzle)
    and if game.trial is some(trial) { is_for(trial.start, puzzle) }
}

spec fn is_for(board: Board, puzzle: Puzzle) -> Bool {
  board.placed.size == puzzle.handful.size and every occupant in board.placed {
    if occupant is some(button) { puzzle.handful.has(button) }
  }
}

fn Game.belongs_to(self, puzzle: Puzzle) -> Bool {
  belongs(@board, puzzle) and (@trial.map(trial => belongs(trial.start, puzzle)) else true)
}

fn belongs(board: Board, puzzle: Puzzle) -> Bool {
  board.placed.size == puzzle.size()
    and board.placed.all(occupant => occupant.map(button => puzzle.handful.has(button)) else true)
}

// `seen` is what the player was looking at. If another tab has changed its board or its trial
// since, nothing is saved, since that would erase the other tab's move.
pub fn Shelf.record_move(edit self, deal: Deal, solved: Solved, seen: Position, next: Position) {
  spec was = (old self).game(deal, solved.puzzle)
  claim if was.board == seen.board and was.trial == seen.trial {
    is_kept(old @games, @games, Game {
      ..was,
      board: next.board,
      trial: next.trial,
      is_won: is_won(solved, next.board),
    })
  } else {
    identical(self, old self)
  }

  claim spares_the_unfinished(old @games, @games, deal)
  claim never panics

  game = @game(deal, solved.puzzle)
  if game.position() != seen { return }
  @keep(Game { ..game, board: next.board, trial: next.trial, is_won: is_won(solved, next.board) })
}

pub fn Shelf.record_hint(edit self, deal: Deal, puzzle: Puzzle, seen: Board) {
  spec was = (old self).game(deal, puzzle)
  claim if was.board == seen {
    is_kept(old @games, @games, Game { ..was, hints_taken: min(was.hints_taken + 1, 1 << 56) })
  } else {
    identical(self, old self)
  }

  claim spares_the_unfinished(old @games, @games, deal)
  claim never panics

  game = @game(deal, puzzle)

  // A save that was edited by hand may already have the largest count.
  hints_taken = Size.of(game.hints_taken + 1) else game.hints_taken
  if game.board == seen { @keep(Game { ..game, hints_taken }) }
}

// The other games stay as they were and in order, unless the oldest of this game's kind has to make
// room.
spec fn is_kept(before: [Game], after: [Game], game: Game) -> Bool {
  others = before.filter(other => other.deal != game.deal)
  if others.count(other => are_one_kind(other, game)) < 100 { return after == others + [game] }
  others.find_where(other => are_one_kind(other, game)) is some(oldest)
    and after == others.without(oldest) + [game]
}

spec fn are_one_kind(a: Game, b: Game) -> Bool { is_left_unfinished(a) == is_left_unfinished(b) }

// Playing one game loses no other that's unfinished, unless the shelf still has 100 unfinished
// games that were all played after it.
spec fn spares_the_unfinished(before: [Game], after: [Game], played: Deal) -> Bool {
  every at, game in before {
    if is_left_unfinished(game) and game.deal != played and not after.has(game) {
      after.count(is_left_unfinished) >= 100 and every kept in after {
        if is_left_unfinished(kept) { kept.deal == played or before[at + 1..].has(kept) }
      }
    }
  }
}

// No deal has two games, and each board is the size of its tray. Only editing a save spoils that.
spec fn is_tidy(games: [Game]) -> Bool {
  games.all_distinct(game => game.deal) and games.all(is_its_trays_size)
}

spec fn is_its_trays_size(game: Game) -> Bool {
  game.board.placed.size == game.deal.level.columns * game.deal.level.rows
}

fn Shelf.keep(edit self, game: Game) {
  claim is_kept(old @games, @games, game)
  claim spares_the_unfinished(old @games, @games, game.deal)
  claim if is_tidy(old @games) and is_its_trays_size(game) { is_tidy(@games) }

  // Neither kind grows past 100.
  claim every kind: Bool {
    if (old @games).count(it => is_left_unfinished(it) == kind) <= 100 {
      @games.count(it => is_left_unfinished(it) == kind) <= 100
    }
  }

  // What was kept is what comes back.
  claim every puzzle: Puzzle {
    if is_playable(game, game.deal, puzzle) { @game(game.deal, puzzle) == game }
  }

  @games.retain(other => other.deal != game.deal)
  kind = game.is_unfinished()
  is_full = @games.count(other => other.is_unfinished() == kind) >= most_of_a_kind
  if is_full and @games.find_where(other => other.is_unfinished() == kind) is some(oldest) {
    _ = @games.remove(oldest)
  }

  @games.push(game)
}

// The unfinished games, with the last one played first.
pub fn Shelf.unfinished(self) -> List<Game> {
  claim if is_tidy(@games) { result == @games.filter(is_left_unfinished).reversed() }

  // Whatever was saved, nothing else is listed, and nothing twice.
  claim every game in result { @games.has(game) and is_left_unfinished(game) }
  claim result.all_distinct(game => game.deal)
  claim never panics

  // A save that was edited by hand may have a board of the wrong size, or two games for one deal.
  // Those that wouldn't be loaded are left out.
  var loaded = List<Game>()
  for at, game in @games {
    invariant loaded.all_distinct(it => it.deal) and loaded.all(it => @games.has(it))
    invariant if is_tidy(@games) { loaded == @games[..at] }

    has_its_size = game.board.placed.size == game.deal.level.size()
    if has_its_size and loaded.all(it => it.deal != game.deal) { loaded.push(game) }
  }

  loaded.filter(game => game.is_unfinished()).reversed()
}

pub fn Shelf.has_game(self, deal: Deal) -> Bool { @games.any(game => game.deal == deal) }

pub fn Shelf.has_won(self, deal: Deal) -> Bool {
  @games.any(game => game.deal == deal and game.is_won)
}

// Where to go on at a level: its latest game if that's unfinished, and otherwise today's handful.
pub fn Shelf.resume(self, level: Level, today: Seed) -> Deal {
  claim result.level == level
  claim result.seed == today or any game in @games { game.deal == result and not game.is_won }

  // An unfinished game is never passed over, unless a later one at its level has been played.
  claim every at, game in @games {
    is_latest = game.deal.level == level and @games[at + 1..].all(it => it.deal.level != level)
    if is_latest and is_left_unfinished(game) { result == game.deal }
  }

  if @games.last_where(game => game.deal.level == level) is some(game) {
    if game.is_unfinished() { return game.deal }
  }

  Deal { level, seed: today }
}

pub fn Shelf.latest_level(self) -> Level { @games.last()?.deal.level else :thimble }

// The games that are kept between visits. A puzzle isn't saved, since its deal sets it again.
import json { Json }
import ./board { Board }
import ./puzzle { Puzzle }
import ./setter { Level }

pub type Seed = Int where 0 <= it <= 99_999_999

pub data Deal { level: Level, seed: Seed }
pub Deal is Json

pub data Game { deal: Deal, board: Board, hints_taken: Size = 0, is_won: Bool = false }
pub Game is Json

// The game that was played last is at the end.
pub data Shelf { games: List<Game> = [] }
pub Shelf is Json

const most_games = 100

// The saved game, or a new one if there's none that could have been played on this puzzle.
pub fn Shelf.game(self, deal: Deal, puzzle: Puzzle) -> Game {
  claim result.deal == deal and result.board.placed.size == puzzle.size()
  claim every occupant in result.board.placed {
    if occupant is some(button) { puzzle.handful.has(button) }
  }

  @games.first_where(game => game.deal == deal and belongs(game.board, puzzle))
    else Game { deal, board: Board(puzzle.size()) }
}

fn belongs(board: Board, puzzle: Puzzle) -> Bool {
  board.placed.size == puzzle.size()
    and board.placed.all(occupant => occupant.map(button => puzzle.handful.has(button)) else true)
}

pub fn Shelf.keep(edit self, game: Game) {
  @games.retain(other => other.deal != game.deal)
  @games.push(game)
  if @games.size > most_games { _ = @games.remove(0) }
}

pub fn Shelf.has_won(self, deal: Deal) -> Bool {
  @games.any(game => game.deal == deal and game.is_won)
}

// Where to go on at a level: its latest game if that's unfinished, and otherwise today's handful.
pub fn Shelf.resume(self, level: Level, today: Seed) -> Deal {
  if @games.last_where(game => game.deal.level == level) is some(game) {
    if not game.is_won and not game.board.is_blank() { return game.deal }
  }

  Deal { level, seed: today }
}

pub fn Shelf.latest_level(self) -> Level { @games.last()?.deal.level else :thimble }

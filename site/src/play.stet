// The game that's on the table, as it was last saved. moves.stet changes it.
import ./checking
import ./deals
import ./save_storage
import ./setter

pub live solved = setter.set(deals.current.level, deals.current.seed)
pub live puzzle = @solved.puzzle

live game = save_storage.shelf.game(deals.current, @puzzle)

pub live position = @game.position()
pub live board = @game.board
pub live is_trying = @game.trial is not none
pub live hints_taken = @game.hints_taken
pub live is_won = checking.is_won(@solved, @board)

// The tests check these after every event.
tested claim @game.is_won == @is_won

tested claim not (@is_won and @is_trying)

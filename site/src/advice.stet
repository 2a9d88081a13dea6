// The hint that's showing. It's worked out for one board, and goes as soon as that changes.
import ./board { Board }
import ./choice
import ./explaining
import ./hint { Hint, next_hint }
import ./moves
import ./play
import ./puzzle { Divider, Puzzle }
import ./route { follows }

pub type Stage = hidden | nudged | explained

data Given { puzzle: Puzzle, board: Board, hint: Hint, stage: Stage }

var latest: Given? = none

live current: Given? = if @latest is some(it)
    and it.puzzle == play.puzzle
    and it.board == play.board {
  it
} else {
  none
}

pub live stage: Stage = @current?.stage else :hidden
pub live hint: Hint? = if @stage == :hidden { none } else { @current?.hint }

pub live tags: List<explaining.Tag> = if @stage == :explained and @hint is some(hint) {
  explaining.tags(play.puzzle, play.board, hint)
} else {
  []
}

// A hint that's showing is never left over from an earlier board, or from another handful.
tested claim match @hint {
  none => true
  some(:step(step)) =>
    follows(play.puzzle, play.board, step) and step.is_news(play.puzzle, play.board)
  some(:wrong_button(at, button)) => play.board.placed[at] == button
  some(:wrong_note(note)) => play.board.notes.has(note)
  some(:wrong_cross(cross)) => play.board.crosses.has(cross)
}

// The divider that the hint is about.
pub live divider: Divider? = match @hint {
  some(:step(step)) => step.reason.divider()
  else => none
}

// Gives a nudge, then the explanation, and then makes the move.
pub fn go_on() {
  if play.is_won { return }
  given = @current else return begin()
  match given.stage {
    :hidden => show(given, :nudged)
    :nudged => show(given, :explained)
    :explained => moves.follow(given.hint)
  }
}

fn begin() {
  next = next_hint(play.solved, play.board) else return
  show(Given { puzzle: play.puzzle, board: play.board, hint: next, stage: :hidden }, :nudged)

  // This comes last, since saving can bring in another tab's board.
  moves.count_hint()
}

fn show(given: Given, stage: Stage) {
  @latest = Given { ..given, stage }
  choice.go_to(given.hint.at())
}

// The hint is kept, so that asking for it again doesn't count twice.
pub fn dismiss() {
  if edit @latest is some(given) { given.stage = :hidden }
}

// Without this, a hint would come back by itself if the board returned to how it had been.
task dismiss_after_a_move {
  restart on play.board, play.puzzle

  if @current is none { dismiss() }
}

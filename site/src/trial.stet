// Trying an idea: a trial remembers the board on which it began, so that it can be unpicked.
import json { Json }
import ./board { Board, Cross, Note }
import ./checking { is_won }
import ./solver { Solved }

// A trial's first move is a guess if it put a button from the tin into an empty compartment. A
// guess is kept as the cross that would rule it out.
type FirstMove = unmade | guess(Cross) | other

pub type Trial { pub readonly start: Board, first_move: FirstMove }
  claim if @first_move is :guess(cross) { cross.at < @start.placed.size }

pub Trial is Json

// All that a move can change, and so all that Undo brings back.
pub type Position { pub readonly board: Board, pub readonly trial: Trial? }
  // While a trial is on, nothing changes the board on which it began.
  claim every method {
    if old @trial is some(before) and @trial is some(after) { after.start == before.start }
  }

pub fn Position.new(board: Board, trial: Trial? = none) -> Position { Position { board, trial } }

pub fn Position.is_blank(self) -> Bool { @board.is_blank() and @trial is none }

pub fn Position.try_an_idea(edit self, solved: Solved) {
  claim @board == old @board
  claim if old @trial is none and not is_won(solved, @board) {
    @trial == Trial { start: @board, first_move: :unmade }
  } else {
    @trial == old @trial
  }

  if @trial is none and not is_won(solved, @board) {
    @trial = Trial { start: @board, first_move: :unmade }
  }
}

// Makes a move with buttons, notes or crosses. One that solves the tray keeps the trial.
pub fn Position.move_to(edit self, solved: Solved, board: Board) {
  claim @board == board
  claim (@trial is none) == (old @trial is none or is_won(solved, board))

  // Only the first move that changes something decides what can be crossed out.
  claim if old @trial is some(before) and @trial is some(after) {
    if before.first_move != :unmade or board == old @board {
      after == before
    } else {
      after.first_move != :unmade
    }
  }

  claim if old @trial == Trial { start: old @board, first_move: :unmade } and @trial is not none {
    (if @guess() is some(cross) { puts_in(old @board, board, cross) }) and every cross: Cross {
      if puts_in(old @board, board, cross)
          and board.placed == (old @board).placed.with_item_at(cross.at, cross.button) {
        @guess() == cross
      }
    }
  }

  if is_won(solved, board) { @trial = none }
  if edit @trial is some(trial) and trial.first_move == :unmade and board != @board {
    trial.first_move = first_move_from(trial.start, board)
  }

  @board = board
}

// Whether the cross's button has come from the tin into its compartment, which was empty.
spec fn puts_in(before: Board, after: Board, cross: Cross) -> Bool {
  cross.at < before.placed.size
    and before.placed[cross.at] is none
    and not before.placed.has(cross.button)
    and after.occupant(cross.at) == cross.button
}

fn first_move_from(start: Board, board: Board) -> FirstMove {
  for at, was in start.placed {
    if was is none and board.occupant(at) is some(button) and start.home_of(button) is none {
      return :guess(Cross { at, button })
    }
  }

  :other
}

// What "Unpick and cross out" would cross out, or none if it isn't offered.
pub fn Position.guess(self) -> Cross? {
  claim if @trial?.first_move is none | some(:unmade) { result is none }

  if @trial?.first_move is some(:guess(cross)) { cross } else { none }
}

// In a trial, whatever wasn't in its place at the start is only tacked in.
pub fn Position.has_tacked_button(self, at: Size) -> Bool {
  @trial is some(trial)
    and @board.occupant(at) is not none
    and @board.occupant(at) != trial.start.occupant(at)
}

pub fn Position.has_tacked_note(self, note: Note) -> Bool {
  @trial is some(trial) and @board.notes.has(note) and not trial.start.notes.has(note)
}

pub fn Position.has_tacked_cross(self, cross: Cross) -> Bool {
  @trial is some(trial) and @board.crosses.has(cross) and not trial.start.crosses.has(cross)
}

pub fn Position.keep(edit self) {
  claim @board == old @board and @trial is none

  @trial = none
}

pub fn Position.unpick(edit self) {
  claim @board == ((old @trial)?.start else old @board) and @trial is none

  if @trial.take() is some(trial) { @board = trial.start }
}

pub fn Position.unpick_and_cross_out(edit self) {
  claim if old @trial is some(trial) and (old self).guess() is some(guess) {
    @trial is none
      and @board.placed == trial.start.placed
      and @board.notes == trial.start.notes
      and every cross: Cross {
        @board.crosses.has(cross) == (cross == guess or trial.start.crosses.has(cross))
      }
  } else {
    identical(self, old self)
  }

  cross = @guess() else return
  @unpick()
  @board.cross_out(cross)
}

pub fn Position.start_over(edit self) {
  claim @trial is none and @board.notes.is_empty() and @board.crosses.is_empty()
  claim @board.placed.size == old @board.placed.size and @board.placed.all(it => it is none)

  @board = Board(@board.placed.size)
  @trial = none
}

// Takes up a board that came in a link, in place of all that was here.
pub fn Position.lay_out(edit self, board: Board) {
  claim @board == board and @trial is none

  @board = board
  @trial = none
}

// What looks tacked in is just what Unpick would take away.
pub proof fn unpicking_takes_what_is_tacked(position: Position) {
  spec (now, then) = (position.board, unpicked(position).board)
  claim every at, occupant in now.placed {
    position.has_tacked_button(at) == (occupant is not none and then.occupant(at) != occupant)
  }

  claim every note in now.notes { position.has_tacked_note(note) == not then.notes.has(note) }
  claim every cross in now.crosses {
    position.has_tacked_cross(cross) == not then.crosses.has(cross)
  }
}

// Unpick brings back the board on which the trial began, whatever moves were made in between.
pub proof fn unpicking_loses_nothing(solved: Solved, start: Board, moves: [Board]) {
  require not is_won(solved, start) and moves.all(board => not is_won(solved, board))
  claim unpicked(after_trying(solved, start, moves)) == Position(start)
}

spec fn after_trying(solved: Solved, start: Board, moves: [Board]) -> Position {
  claim if not is_won(solved, start) and moves.all(board => not is_won(solved, board)) {
    result.trial?.start == start
  }

  var position = if moves.is_empty() {
    Position(start)
  } else {
    after_trying(solved, start, moves[..moves.size - 1])
  }

  if moves.last() is some(board) {
    position.move_to(solved, board)
  } else {
    position.try_an_idea(solved)
  }

  position
}

spec fn unpicked(position: Position) -> Position {
  var after = position
  after.unpick()
  after
}

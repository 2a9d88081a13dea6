// Which buttons and compartments are shown as fitting, and the switch that bears on that.
import storage
import ./button { Button }
import ./fitting
import ./play

// Some players would rather check a button against its neighbors for themselves.
live switch = storage.slot("counts-for-me", true)
pub live counts_for_me = @switch.value

pub fn set_counts_for_me(is_on: Bool) { @switch.set(is_on) }

// Whether a button is shown as fitting a compartment.
pub fn fits(at: Size, button: Button) -> Bool {
  if @counts_for_me {
    fitting.fits(play.puzzle, play.board, at, button)
  } else {
    fitting.suits_marks(play.puzzle, play.board, at, button)
  }
}

// The buttons in the spill that fit a compartment.
pub fn buttons_for(at: Size) -> List<Button> {
  fitting.spill(play.puzzle, play.board).filter(button => fits(at, button))
}

// The empty compartments that a button fits.
pub fn homes_for(button: Button) -> List<Size> {
  play.puzzle.compartments().filter(at => play.board.placed[at] is none and fits(at, button))
}

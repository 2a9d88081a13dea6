// The game that's being played, and the moves that can be made in it.
import ./board { Board, Note }
import ./button { Button, Feature, Trait }
import ./checking
import ./fitting
import ./hint { Hint }
import ./setter

// A move takes two choices, a compartment and a button, in either order. This is the first of them.
pub type Choice = nothing | compartment(at: Size) | button(Button)

pub var solved = setter.set(:thimble, 1)
pub var board = Board(6)
pub var hints_taken = 0
pub var choice = Choice.nothing

pub live puzzle = @solved.puzzle
pub live is_won = checking.is_won(@solved, @board)
pub live chosen_compartment: Size? = if @choice is :compartment(at) { at } else { none }

// Whether a button is shown as fitting a compartment.
pub fn fits(at: Size, button: Button) -> Bool { fitting.fits(@puzzle, @board, at, button) }

// The buttons in the spill that fit a compartment.
pub fn buttons_for(at: Size) -> List<Button> {
  fitting.spill(@puzzle, @board).filter(button => fits(at, button))
}

// The empty compartments that a button fits.
pub fn homes_for(button: Button) -> List<Size> {
  @puzzle.compartments().filter(at => @board.placed[at] is none and fits(at, button))
}

pub fn choose_compartment(at: Size) {
  if @choice is :button(button) { place(at, button) } else { toggle(:compartment(at)) }
}

pub fn choose_button(button: Button) {
  if @choice is :compartment(at) { place(at, button) } else { toggle(:button(button)) }
}

pub fn go_to(at: Size) { @choice = :compartment(at) }

fn toggle(wanted: Choice) {
  @choice = if @choice == wanted { :nothing } else { wanted }
}

pub fn place(at: Size, button: Button) {
  change(it => it.place(at, button))
  @choice = :nothing
}

pub fn put_back(at: Size) { change(it => it.put_back(at)) }

// There's nothing to note about a feature that's pinned.
pub fn can_note(feature: Feature) -> Bool {
  @chosen_compartment is some(at) and @puzzle.anchored(at, feature) is none
}

// Goes from blank to yes, then to no, and then back to blank.
pub fn cycle_note(trait: Trait) {
  at = @chosen_compartment else return
  mark(at, trait, match @board.noted(at, trait) {
    none => true
    some(true) => false
    some(false) => none
  })
}

// Goes straight to no, or from there to blank.
pub fn cross_out(trait: Trait) {
  at = @chosen_compartment else return
  mark(at, trait, if @board.noted(at, trait) == false { none } else { false })
}

fn mark(at: Size, trait: Trait, answer: Bool?) {
  if not can_note(trait.feature) { return }
  match answer {
    some(is_present) => change(it => it.write(Note { at, trait, is_present }))
    none => change(it => it.rub_out(at, trait))
  }
}

pub fn count_hint() { @hints_taken += 1 }

pub fn follow(hint: Hint) {
  change(it => hint.apply(edit it))
  if @board.placed[hint.at()] is none { go_to(hint.at()) } else { @choice = :nothing }
}

fn change(make_change: fn(edit Board)) { make_change(edit @board) }

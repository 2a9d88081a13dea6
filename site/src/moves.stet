// The moves that can be made in the game that's on the table.
import ./board { Board, Cross, Note }
import ./button { Button, Feature, Trait }
import ./choice
import ./deals
import ./hint { Hint }
import ./history
import ./play
import ./save_storage
import ./trial { Position }

// A press on a compartment or a button either makes a choice, or finishes the move that one began.
pub fn press_compartment(at: Size) {
  if choice.current is :button(button) { place(at, button) } else { choice.toggle_compartment(at) }
}

pub fn press_button(button: Button) {
  match choice.current {
    :compartment(at) => place(at, button)
    :crossing(_) => toggle_cross(button)
    :nothing | :button(_) => choice.toggle_button(button)
  }
}

pub fn place(at: Size, button: Button) {
  change(it => it.place(at, button))
  choice.after(:button_placed)
}

pub fn put_back(at: Size) { change(it => it.put_back(at)) }

// The cross that a button has for the chosen compartment.
pub fn cross_on(button: Button) -> Cross? {
  cross = Cross { at: try choice.compartment, button }
  if play.board.crosses.has(cross) { cross } else { none }
}

pub fn toggle_cross(button: Button) {
  at = choice.compartment else return
  if not choice.can_cross { return }
  match cross_on(button) {
    some(cross) => change(it => it.take_off(cross))
    none => change(it => it.cross_out(Cross { at, button }))
  }
}

// There's nothing to note about a feature that's pinned.
pub fn can_note(feature: Feature) -> Bool {
  choice.compartment is some(at) and play.puzzle.anchored(at, feature) is none
}

// Goes from blank to yes, then to no, and then back to blank.
pub fn cycle_note(trait: Trait) {
  at = choice.compartment else return
  set_note(at, trait, match play.board.noted(at, trait) {
    none => true
    some(true) => false
    some(false) => none
  })
}

// Goes straight to no, or from there to blank.
pub fn toggle_no(trait: Trait) {
  at = choice.compartment else return
  set_note(at, trait, if play.board.noted(at, trait) == false { none } else { false })
}

fn set_note(at: Size, trait: Trait, answer: Bool?) {
  if not can_note(trait.feature) { return }
  match answer {
    some(is_present) => change(it => it.write(Note { at, trait, is_present }))
    none => change(it => it.rub_out(at, trait))
  }
}

pub fn count_hint() {
  save_storage.save_hint(deals.current, play.puzzle, play.board)
}

pub fn follow(hint: Hint) {
  change(it => hint.apply(edit it))
  choice.after(:hint_followed(hint.at()))
}

pub fn try_an_idea() {
  make_move(it => it.try_an_idea(play.solved))
  choice.after(:trial_begun)
}

pub fn keep() { end_trial(it => it.keep()) }

pub fn unpick() { end_trial(it => it.unpick()) }

pub fn unpick_and_cross_out() {
  if play.position.guess() is not none { end_trial(it => it.unpick_and_cross_out()) }
}

fn end_trial(end: fn(edit Position)) {
  if not play.is_trying { return }
  make_move(end)
  choice.after(:trial_ended)
}

pub fn start_over() {
  make_move(it => it.start_over())
  choice.after(:tray_replaced)
}

// Takes the tray that came in a link.
pub fn lay_out(sent: Board) {
  if history.record(it => it.lay_out(sent)) is some(next) {
    save_storage.save_link(deals.current, play.solved, play.position, next)
  }

  choice.after(:tray_replaced)
}

pub fn undo() {
  if history.step_back() is some(earlier) { save(earlier) }
}

pub fn redo() {
  if history.step_forward() is some(later) { save(later) }
}

fn change(make_change: fn(edit Board)) {
  var changed = copy play.board
  make_change(edit changed)
  make_move(it => it.move_to(play.solved, changed))
}

fn make_move(make_change: fn(edit Position)) {
  if history.record(make_change) is some(next) { save(next) }
}

fn save(next: Position) {
  save_storage.save_move(deals.current, play.solved, play.position, next)
}

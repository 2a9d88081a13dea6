// The game that's being played, and the moves that can be made in it.
import ./board { Board, Cross, Note }
import ./button { Button, Feature, Trait }
import ./checking
import ./deals
import ./fitting
import ./hint { Hint }
import ./history
import ./save_storage
import ./setter
import ./shelf { Deal }
import ./trial { Position }

// A move takes two choices, a compartment and a button, in either order. This is the first of them.
pub type Choice =
  | nothing
  | compartment(at: Size)
  // An empty compartment, for which the buttons that are chosen get crossed out, and not placed.
  | crossing(at: Size)
  | button(Button)

// What can be chosen, or put back as it was. Only `toggle_crossing` turns on Cross out.
pub type Pick = Choice where it is not :crossing(_)

pub live solved = setter.set(deals.current.level, deals.current.seed)
live game = save_storage.shelf.game(deals.current, @puzzle)

// The choice is kept with its deal, since it means nothing in another tray.
var latest_choice: (Deal, Choice)? = none

// A choice doesn't count while its button is placed or the tray is solved, whichever tab did that.
pub live choice: Choice = match @latest_choice {
  some((deal, _)) if deal != deals.current or @is_won => :nothing
  some((_, :button(button))) if @board.home_of(button) is not none => :nothing
  some((_, :crossing(at))) if @board.placed[at] is not none => :compartment(at)
  some((_, choice)) => choice
  none => :nothing
}

// Otherwise Cross out, or a button in hand, would come back once whatever ended it was taken back.
task give_up_what_no_longer_counts {
  restart on @latest_choice, @choice

  match @latest_choice {
    some((deal, :crossing(at))) if not @is_crossing => @latest_choice = (deal, :compartment(at))
    some((deal, :button(_))) if deal == deals.current and @choice == :nothing =>
      @latest_choice = none
    else => {}
  }
}

pub live position = @game.position()
pub live board = @game.board
pub live is_trying = @game.trial is not none
pub live hints_taken = @game.hints_taken
pub live puzzle = @solved.puzzle
pub live is_won = checking.is_won(@solved, @board)

pub live chosen_compartment: Size? = if @choice is :compartment(at) | :crossing(at) {
  at
} else {
  none
}

pub live is_crossing = @choice is :crossing(_)
pub live can_cross = @chosen_compartment is some(at) and @board.placed[at] is none

// The tests check these after every event.
tested claim @game.is_won == @is_won

tested claim not (@is_won and @is_trying)

tested claim match @choice {
  :nothing => true
  :compartment(at) => at < @puzzle.size() and not @is_won
  :crossing(at) => @board.placed[at] is none
  :button(button) => fitting.spill(@puzzle, @board).has(button)
}

// No Cross out and no button in hand lies hidden, where it could come back by itself.
tested claim match @latest_choice {
  some((_, :crossing(_))) => @is_crossing
  some((deal, :button(button))) => deal != deals.current or @choice == :button(button)
  else => true
}

pub fn choose_compartment(at: Size) {
  if @choice is :button(button) { return place(at, button) }
  if @chosen_compartment == at { choose(:nothing) } else { go_to(at) }
}

pub fn choose_button(button: Button) {
  match @choice {
    :compartment(at) => place(at, button)
    :crossing(_) => toggle_cross(button)
    :button(held) if held == button => choose(:nothing)
    else => choose(:button(button))
  }
}

pub fn go_to(at: Size) { choose(:compartment(at)) }

pub fn choose(wanted: Pick) { @latest_choice = (deals.current, wanted) }

pub fn toggle_crossing() {
  at = @chosen_compartment else return
  if @can_cross and not @is_crossing {
    @latest_choice = (deals.current, :crossing(at))
  } else {
    go_to(at)
  }
}

pub fn place(at: Size, button: Button) {
  change(it => it.place(at, button))
  choose(:nothing)
}

pub fn put_back(at: Size) { change(it => it.put_back(at)) }

// The cross that a button has for the chosen compartment.
pub fn cross_on(button: Button) -> Cross? {
  cross = Cross { at: try @chosen_compartment, button }
  if @board.crosses.has(cross) { cross } else { none }
}

pub fn toggle_cross(button: Button) {
  at = @chosen_compartment else return
  if not @can_cross { return }
  match cross_on(button) {
    some(cross) => change(it => it.take_off(cross))
    none => change(it => it.cross_out(Cross { at, button }))
  }
}

// There's nothing to note about a feature that's pinned.
pub fn can_note(feature: Feature) -> Bool {
  @chosen_compartment is some(at) and @puzzle.anchored(at, feature) is none
}

// Goes from blank to yes, then to no, and then back to blank.
pub fn cycle_note(trait: Trait) {
  at = @chosen_compartment else return
  set_note(at, trait, match @board.noted(at, trait) {
    none => true
    some(true) => false
    some(false) => none
  })
}

// Goes straight to no, or from there to blank.
pub fn toggle_no(trait: Trait) {
  at = @chosen_compartment else return
  set_note(at, trait, if @board.noted(at, trait) == false { none } else { false })
}

fn set_note(at: Size, trait: Trait, answer: Bool?) {
  if not can_note(trait.feature) { return }
  match answer {
    some(is_present) => change(it => it.write(Note { at, trait, is_present }))
    none => change(it => it.rub_out(at, trait))
  }
}

pub fn count_hint() { save_storage.save_hint(deals.current, @puzzle, @board) }

pub fn follow(hint: Hint) {
  change(it => hint.apply(edit it))
  if @board.placed[hint.at()] is none { go_to(hint.at()) } else { choose(:nothing) }
}

pub fn try_an_idea() {
  make_move(it => it.try_an_idea(@solved))

  // An idea usually begins by placing a button.
  if @choice is :crossing(at) { go_to(at) }
}

pub fn keep() { end_trial(it => it.keep()) }

pub fn unpick() { end_trial(it => it.unpick()) }

pub fn unpick_and_cross_out() {
  if @position.guess() is not none { end_trial(it => it.unpick_and_cross_out()) }
}

fn end_trial(end: fn(edit Position)) {
  if not @is_trying { return }
  make_move(end)
  choose(:nothing)
}

pub fn start_over() {
  make_move(it => it.start_over())
  choose(:nothing)
}

pub fn lay_out(sent: Board) {
  if history.record(it => it.lay_out(sent)) is some(next) {
    save_storage.save_link(deals.current, @solved, @position, next)
  }

  choose(:nothing)
}

pub fn undo() {
  if history.step_back() is some(earlier) { save(earlier) }
}

pub fn redo() {
  if history.step_forward() is some(later) { save(later) }
}

fn change(make_change: fn(edit Board)) {
  var changed = copy @board
  make_change(edit changed)
  make_move(it => it.move_to(@solved, changed))
}

fn make_move(make_change: fn(edit Position)) {
  if history.record(make_change) is some(next) { save(next) }
}

fn save(next: Position) {
  save_storage.save_move(deals.current, @solved, @position, next)
}

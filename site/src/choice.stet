// What the player has chosen. A choice lasts until they make another, or press the same thing
// again, or until `after` or `what_is_left` ends it.
import ./button { Button }
import ./deals
import ./fitting
import ./play
import ./shelf { Deal }

// A move takes two choices, a compartment and a button, in either order. This is the first of them.
pub type Choice =
  | nothing
  | compartment(at: Size)
  // An empty compartment, for which the buttons that are chosen get crossed out, and not placed.
  | crossing(at: Size)
  | button(Button)

// A choice is kept with its deal, since it means nothing in another tray.
data Made { deal: Deal, choice: Choice }

var latest = Made { deal: deals.current, choice: :nothing }
var before_the_drag = @latest

live is_on_the_table = @latest.deal == deals.current

// A choice waits out of sight while another handful is on the table, or the tray is solved.
pub live current: Choice = if @is_on_the_table and not play.is_won {
  @what_is_left
} else {
  :nothing
}

pub live compartment: Size? = if @current is :compartment(at) | :crossing(at) { at } else { none }
pub live is_crossing = @current is :crossing(_)
pub live can_cross = @compartment is some(at) and play.board.placed[at] is none

// What the player can do that ends a choice. Any other move leaves it as it is.
pub type Event =
  | escape_pressed
  | button_placed
  | tray_replaced
  | trial_begun
  | trial_ended
  | hint_followed(at: Size)
  | drag_begun(Button)
  | drag_ended

pub fn after(event: Event) {
  match event {
    :escape_pressed | :button_placed | :tray_replaced | :trial_ended => choose(:nothing)
    // An idea usually begins by placing a button.
    :trial_begun => if @current is :crossing(at) { go_to(at) }
    :hint_followed(at) => if play.board.placed[at] is none { go_to(at) } else { choose(:nothing) }
    :drag_begun(button) => make_way_for_a_drag(button)
    :drag_ended => come_back_from_a_drag()
  }
}

// A drag leaves Cross out alone, since a click that wobbles is also a drag.
fn make_way_for_a_drag(button: Button) {
  @before_the_drag = Made { deal: deals.current, choice: @current }
  if @is_crossing { return }
  choose(if play.board.home_of(button) is none { :button(button) } else { :nothing })
}

fn come_back_from_a_drag() {
  // What was chosen in one handful mustn't turn up in another.
  if @before_the_drag.deal != deals.current { return choose(:nothing) }

  // The drag didn't turn Cross out off, so if it's off now, it stays off.
  if @before_the_drag.choice is not :crossing(_) { choose(@before_the_drag.choice) }
}

// Undo, Redo, another tab or a new address can change the table under a choice. Cross out goes off
// when its handful is left or its compartment is filled, and a button is let go once it's placed.
live what_is_left: Choice = match @latest.choice {
  :crossing(at) if not @is_on_the_table or play.board.placed[at] is not none => :compartment(at)
  :button(button) if @is_on_the_table and play.board.home_of(button) is not none => :nothing
  else => @latest.choice
}

// Otherwise what has ended would come back if the table returned to how it had been.
task keep_only_what_is_left {
  restart on @latest, @what_is_left

  @latest.choice = @what_is_left
}

// Only `toggle_crossing` turns on Cross out.
type Pick = Choice where it is not :crossing(_)

fn choose(wanted: Pick) { @latest = Made { deal: deals.current, choice: wanted } }

pub fn go_to(at: Size) { choose(:compartment(at)) }

pub fn toggle_compartment(at: Size) {
  if @compartment == at { choose(:nothing) } else { go_to(at) }
}

pub fn toggle_button(button: Button) {
  choose(if @current == :button(button) { :nothing } else { :button(button) })
}

pub fn toggle_crossing() {
  at = @compartment else return
  if @is_crossing or not @can_cross { return go_to(at) }
  @latest = Made { deal: deals.current, choice: :crossing(at) }
}

// The tests check these after every event.
tested claim match @current {
  :nothing => true
  :compartment(at) => at < play.puzzle.size() and not play.is_won
  :crossing(at) => play.board.placed[at] is none
  :button(button) => fitting.spill(play.puzzle, play.board).has(button)
}

// No Cross out and no button in hand lies hidden, where it could come back by itself.
tested claim match @latest.choice {
  :crossing(_) => @is_crossing
  :button(button) => @latest.deal != deals.current or @current == :button(button)
  else => true
}

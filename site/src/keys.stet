// Playing by the keyboard.
import widgets/shortcuts { Command, Listener }
import ./advice
import ./button { Trait }
import ./choice
import ./dimming
import ./hand
import ./moves
import ./play
import ./puzzle { Divider }
import ./sharing

pub type Action =
  | move(across: Int, down: Int)
  | note(Trait)
  | place_only_fit
  | put_back
  | toggle_crossing
  | next_number
  | hint
  | try_an_idea
  | keep
  | unpick
  | unpick_and_cross_out
  | copy_with_tray
  | undo
  | redo
  | let_go

// These are functions, since the proofs in app.stet can't check the keys in a constant.
pub fn general() -> List<Command<Action>> {
  [
    Command { id: :place_only_fit, label: "Place the only button that fits", keys: "p" },
    Command { id: :put_back, label: "Put a button back", keys: "backspace" },
    Command { id: :toggle_crossing, label: "Cross out buttons, or stop", keys: "x" },
    Command { id: :next_number, label: "Explain each number in turn", keys: "n" },
    Command { id: :hint, label: "Hint", keys: "h" },
    Command { id: :try_an_idea, label: "Try an idea", keys: "t" },
    Command { id: :keep, label: "Keep the idea", keys: "k" },
    Command { id: :unpick, label: "Unpick it", keys: "u" },
    Command { id: :unpick_and_cross_out, label: "Unpick and cross out", keys: "c" },
    Command { id: :copy_with_tray, label: "Copy link with my tray", keys: "m" },
    Command { id: :let_go, label: "Let go", keys: "escape" },
    Command { id: :undo, label: "Undo", keys: "mod+z" },
    Command { id: :redo, label: "Redo", keys: "mod+shift+z" },
  ]
}

fn arrows() -> List<Command<Action>> {
  [
    Command { id: :move(-1, 0), label: "Left", keys: "left" },
    Command { id: :move(1, 0), label: "Right", keys: "right" },
    Command { id: :move(0, -1), label: "Up", keys: "up" },
    Command { id: :move(0, 1), label: "Down", keys: "down" },
  ]
}

pub table key_for(trait: Trait) -> shortcuts.Keys {
  :red         => "r"
  :yellow      => "y"
  :green       => "g"
  :blue        => "b"
  :round       => "o"
  :square      => "q"
  :flower      => "f"
  :small       => "s"
  :large       => "l"
  :two_holes   => "2"
  :three_holes => "3"
  :four_holes  => "4"
}

fn commands() -> List<Command<Action>> {
  general() + arrows() + Trait.all.map(trait => Command {
    id: Action.note(trait),
    label: trait.label,
    keys: key_for(trait),
  })
}

var listener = Listener()
var last_focused: Size? = none
var last_number: Divider? = none

// The compartment that the arrows move from, and that Tab stops at.
pub live cursor: Size = choice.compartment else min(@last_focused else 0, play.puzzle.size() - 1)

pub fn note_focus(at: Size) { (@last_focused, @last_number) = (at, none) }

pub fn focus_tray() { Window.focus("compartment-{@cursor}") }

pub fn press(event: KeyEvent) {
  wanted = @listener.press(event, commands()) else return
  if event.repeat and wanted is not (:move(_, _) | :undo | :redo) { return }
  match wanted {
    :move(across, down) => move(across, down)
    :note(trait) => moves.cycle_note(trait)
    :place_only_fit => place_only_fit()
    :put_back => if choice.compartment is some(at) { moves.put_back(at) }
    :toggle_crossing => choice.toggle_crossing()
    :next_number => focus_next_number()
    :hint => advice.go_on()
    :try_an_idea => moves.try_an_idea()
    :keep => moves.keep()
    :unpick => moves.unpick()
    :unpick_and_cross_out => moves.unpick_and_cross_out()
    :copy_with_tray => sharing.copy_with_tray()
    :undo => moves.undo()
    :redo => moves.redo()
    :let_go => let_go()
  }
}

// With a button in hand, the arrows only move the focus, and Enter puts the button down.
fn move(across: Int, down: Int) {
  if play.is_won { return }
  is_first_press = choice.current == :nothing and @last_focused is none
  at = if is_first_press { 0 } else { step_from(@cursor, across, down) }
  if choice.current is not :button(_) { choice.go_to(at) }
  @last_focused = at
  focus_tray()
}

fn step_from(at: Size, across: Int, down: Int) -> Size {
  columns = play.puzzle.columns
  column = (at % columns + across).clamp(0, columns - 1)
  row = (at / columns + down).clamp(0, play.puzzle.rows() - 1)
  row * columns + column
}

fn place_only_fit() {
  at = choice.compartment else return
  if play.board.placed[at] is none and dimming.buttons_for(at) is [only] { moves.place(at, only) }
}

// A number shows its tooltip while it has the focus. This goes through the chosen compartment's
// numbers, or all of them if none is chosen, and then back to the tray.
fn focus_next_number() {
  numbers = play.puzzle.dividers.filter(divider => {
    choice.compartment.map(at => divider.across_from(at) is not none) else true
  })

  position = numbers.find_where(it => it == @last_number)
  @last_number = numbers.get(position.map(it => it + 1) else 0)
  if @last_number is some(it) {
    Window.focus("number-{it.first}-{it.second}")
  } else {
    focus_tray()
  }
}

fn let_go() {
  if hand.carried is not none { return hand.cancel() }
  advice.dismiss()
  choice.after(:escape_pressed)
}

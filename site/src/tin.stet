// The open tin, with the spill of buttons in it.
import ./advice
import ./board { Cross }
import ./button { Button }
import ./choice
import ./dimming
import ./hand
import ./keys
import ./lid { Lid }
import ./moves
import ./pictures { ButtonPicture, CrossPicture }
import ./play
import ./words { button_name, place_name, with_tacking }

pub view Tin() {
  handful = play.puzzle.handful

  <div
    class="tin"
    class.crossing={choice.is_crossing}
    role="group"
    aria-label="Spill"
    style.--piece={piece_width(handful.size)}
  >
    <div class="floor">
      for index, button in handful key button { <Piece button={button} index={index}/> }
    </div>
    if play.is_won { <Lid/> }
  </div>
}

view Piece(button: Button, index: Int) {
  (x, y) = resting_place(index, play.puzzle.size())

  <div
    class="spot"
    style.--x={x}
    style.--y={y}
    style.--index={index}
    style.--tilt="{tilt(index)}deg"
  >
    if play.board.home_of(button) is none {
      is_dimmed = is_ruled_out(button)
      cross = moves.cross_on(button)
      <button
        class="piece plain"
        class.dimmed={is_dimmed}
        class.crossed-out={cross is not none}
        class.lifted={hand.carried == button}
        aria-label={button_name(button)}
        aria-description={
          if cross is some(it) { about_cross(it) } else if is_dimmed { "doesn't fit" }
        }
        aria-pressed={choice.current == :button(button)}
        on.pointerdown={hand.press(button, event)}
        tabindex={if is_dimmed and not choice.is_crossing { -1 }}
        on.click={pick(button, event)}
        on.contextmenu={cross_at_once(button, event)}
      >
        <span class="face"><ButtonPicture button={button}/></span>
      </button>
      if cross is some(it) and hand.carried != button {
        <span
          class="cross"
          class.tacked={play.position.has_tacked_cross(it)}
          class.tucked={button.size == :small}
        >
          <CrossPicture/>
        </span>
      }
      <span class="tags" class.tucked={button.size == :small}>
        for tag in advice.tags if tag.button == button key tag.at {
          <span class="tag" class.across={tag.at != advice.hint?.at()}>
            {place_name(play.puzzle, tag.at)}
          </span>
        }
      </span>
    }
  </div>
}

fn pick(button: Button, event: PointerEvent) {
  // A click that has no count came from the keyboard, whose next move is in the tray.
  if event.click_count == 0 and not choice.is_crossing { keys.focus_tray() }
  moves.press_button(button)
}

fn cross_at_once(button: Button, event: PointerEvent) {
  // A finger that rests on a button counts as a right click, but may be about to drag it.
  if event.touch or not choice.can_cross { return }
  event.prevent_default()
  moves.toggle_cross(button)
}

fn about_cross(cross: Cross) -> Text {
  place = place_name(play.puzzle, cross.at)
  with_tacking("crossed out for {place}", play.position.has_tacked_cross(cross))
}

fn is_ruled_out(button: Button) -> Bool {
  at = choice.compartment else return false
  is_explaining = not advice.tags.is_empty() and advice.hint?.at() == at
  if is_explaining {
    advice.tags.all(tag => tag.button != button)
  } else {
    not dimming.fits(at, button)
  }
}

// The buttons lie as a sunflower's seeds do, which looks scattered but keeps them from overlapping.
// Lengths are fractions of the tin's width, and places are measured from its center.
const golden_angle = 2.39996

fn spacing(count: Int) -> F64 { 0.5 / (F64(count).sqrt() + 0.8) }

fn piece_width(count: Int) -> F64 { spacing(count) * 1.58 }

fn resting_place(index: Int, count: Int) -> (F64, F64) {
  radius = spacing(count) * (F64(index) + 0.5).sqrt()
  angle = F64(index) * golden_angle
  (radius * angle.cos(), radius * angle.sin())
}

// A square that's turned any further starts to look like a diamond.
fn tilt(index: Int) -> Int { index * 29 % 41 - 20 }

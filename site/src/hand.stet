// Dragging a button, from the tin or from another compartment.
import page
import extra/sortable/dragging { Point }
import ./button { Button }
import ./choice
import ./deals
import ./moves
import ./pictures { ButtonPicture }
import ./play

pub var carried: Button? = none

// The compartment that the carried button is over.
pub var target: Size? = none

// The button from the tin that's being dragged, or else the one that's been chosen.
pub live held: Button? = if @carried is some(button) and play.board.home_of(button) is none {
  button
} else if choice.current is :button(button) {
  button
} else {
  none
}

live drag = dragging.drag<Button>(
  on.lift: lift(value),
  on.follow: aim(),
  on.drop: drop(),
  on.cancel: let_go(),
)

pub fn press(button: Button, event: PointerEvent) {
  if not play.is_won { @drag.begin(button, event.handle, on_handle: true) }
}

fn lift(button: Button) {
  @carried = button
  choice.after(:drag_begun(button))
}

fn aim() { @target = compartment_under(@drag.pointer) }

// A button that's dropped anywhere outside the tray goes back to the tin.
fn drop() {
  button = @carried else return
  (from, to) = (play.board.home_of(button), compartment_under(@drag.pointer))
  let_go()

  // A click that wobbled ends here, and then counts as a click.
  if from == to { return }
  if to is some(at) { moves.place(at, button) } else if from is some(home) { moves.put_back(home) }
}

fn let_go() {
  (@carried, @target) = (none, none)
  choice.after(:drag_ended)
}

pub fn cancel() {
  @drag.stop()
  if @carried is not none { let_go() }
}

// Back, or a key, can change the handful in the middle of a drag.
task cancel_with_the_deal {
  restart on deals.current

  cancel()
}

fn compartment_under(pointer: Point) -> Size? {
  tray = try page.rect("#compartments")
  column = try slot((pointer.x - tray.x) / tray.width, play.puzzle.columns)
  row = try slot((pointer.y - tray.y) / tray.height, play.puzzle.rows())
  row * play.puzzle.columns + column
}

// Which of `count` equal parts a fraction falls in.
fn slot(fraction: F64, count: Int) -> Int? {
  if 0.0 <= fraction < 1.0 { (fraction * F64(count)).floor().to_int() } else { none }
}

pub view Carried() {
  if @carried is some(button) {
    <div
      class="carried"
      style.left="{@drag.pointer.x}px"
      style.top="{@drag.pointer.y}px"
      style.--columns={play.puzzle.columns}
    >
      <ButtonPicture button={button}/>
    </div>
  }
}

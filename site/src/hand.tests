import test_tabs { BrowserTab, css, open_blank_tab, wait }
import ./player { blue_square, compartment, occupant, open_game, prompt, put, yellow_square }

with test_tabs

// The spill has to stop tumbling before a button can be aimed at.
fn open_settled() -> BrowserTab {
  tab = open_game()
  tab.resize(1280, 800)
  wait(1s)
  tab
}

fn carry(tab: BrowserTab, from: Str, to: Str) {
  tab.point_at(from, 40.0, 40.0)
  tab.pointer_down()
  tab.point_at(from, 55.0, 55.0)
  tab.point_at(to, 40.0, 40.0)
}

test "a button is dragged into the tray, swapped with another, and dragged out" {
  tab = open_settled()
  tab.drag(blue_square, compartment("C1"))
  tab.drag(yellow_square, compartment("A2"))
  expect occupant(tab, "C1") == blue_square and occupant(tab, "A2") == yellow_square
  tab.drag(compartment("A2"), compartment("C1"))
  expect occupant(tab, "C1") == yellow_square and occupant(tab, "A2") == blue_square
  tab.drag(compartment("C1"), css(".floor"))
  expect occupant(tab, "C1") == "empty" and tab.count(css(".piece")) == 5
}

test "a drag goes where it's dropped, and not to the compartment that was chosen" {
  tab = open_settled()
  tab.click(compartment("A1"))
  carry(tab, yellow_square, compartment("B2"))
  expect tab.count(css("#compartment-4.target")) == 1 and tab.count(css(".carried")) == 1
  tab.pointer_up()
  expect occupant(tab, "A1") == "empty" and occupant(tab, "B2") == yellow_square
}

test "a click that wobbles still counts as a click" {
  tab = open_settled()
  tab.click(compartment("A1"))
  carry(tab, blue_square, blue_square)
  tab.pointer_up()
  expect occupant(tab, "A1") == blue_square
}

test "with Cross out on, a click that wobbles crosses out, and a drag still places" {
  set_time_limit(2m)
  tab = open_settled()
  for target in [compartment("A1"), "Cross out"] { tab.click(target) }
  carry(tab, blue_square, blue_square)
  tab.pointer_up()
  expect occupant(tab, "A1") == "empty" and tab.texts(css(".cross-count")) == ["1"]

  carry(tab, yellow_square, compartment("B2"))
  expect tab.count(css(".welcoming")) == 4
  tab.pointer_up()
  expect occupant(tab, "B2") == yellow_square
  expect tab.attribute("Cross out", "aria-pressed") == "false"
}

test "a button that's dropped on the cloth stays in the tin" {
  tab = open_settled()
  tab.drag(blue_square, css("h1"))
  expect prompt(tab).starts_with("Each number counts") and tab.is_disabled("Undo")
}

test "Escape ends a drag, and leaves the button where it was" {
  tab = open_settled()
  put(tab, blue_square, "A1")
  carry(tab, compartment("A1"), compartment("B1"))
  tab.press("escape")
  tab.pointer_up()
  expect occupant(tab, "A1") == blue_square and tab.count(css(".carried")) == 0
}

test "a button can't be carried into another handful" {
  tab = open_settled()
  tab.click("New handful")
  tab.back()
  wait(1s)
  carry(tab, blue_square, compartment("B1"))
  tab.forward()
  tab.pointer_up()
  expect tab.count(css(".occupant")) == 0 and tab.count(css(".carried")) == 0
}

test "a drag that's cut off by another handful leaves nothing chosen in either" {
  set_time_limit(2m)
  tab = open_settled()
  tab.click("New handful")
  tab.back()
  wait(1s)
  tab.click(compartment("A1"))
  if each(false, true) { tab.click("Cross out") }
  carry(tab, blue_square, compartment("B1"))
  tab.forward()
  tab.pointer_up()
  expect tab.count(css("main [aria-pressed='true']")) == 0
  tab.back()
  expect tab.count(css("main [aria-pressed='true']")) == 0
}

test "a finger can tap, drag, or be interrupted" {
  tab = open_blank_tab()
  tab.add_touch_screen()
  tab.resize(1280, 800)
  tab.visit("/?tray=thimble&handful=1")
  wait(1s)
  tab.tap(blue_square)
  tab.tap(compartment("A1"))
  expect occupant(tab, "A1") == blue_square

  tab.finger_down(yellow_square, 40.0, 40.0)
  tab.finger_move(compartment("B2"), 40.0, 40.0)
  is_dropped = each(true, false)
  if is_dropped { tab.finger_up() } else { tab.cancel_touch() }
  expect occupant(tab, "B2") == if is_dropped { yellow_square } else { "empty" }
  expect tab.count(css(".carried")) == 0
}

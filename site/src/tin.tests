// Crossing buttons out.
import test_tabs { css, open_tab }
import ./player {
  answer, blue_flower, blue_square, compartment, cross, crossed, described, green_flower, hint_text,
  lit, occupant, open_game, progress_listed, prompt, put, red_flower, red_square, storage_of,
  type_keys, yellow_square,
}

with test_tabs

test "a crossed button doesn't fit that one compartment, and the cross is saved as a note is" {
  set_time_limit(2m)
  tab = open_game()
  if each(false, true) {
    for label in ["How to play", "Also dim buttons that would break a number", "Got it"] {
      tab.click(label)
    }
  }

  tab.click(compartment("B2"))
  expect lit(tab).size == 6
  tab.click("Cross out")
  tab.click(red_flower)
  expect tab.count(css(".occupant")) == 0 and prompt(tab).starts_with("5 buttons fit B2.")
  expect lit(tab) == answer[..5] and crossed(tab) == [red_flower]
  expect tab.attribute(red_flower, "aria-description") == "crossed out for B2"

  tab.click(compartment("C2"))
  expect lit(tab).size == 6 and crossed(tab) == []
  tab.click(compartment("C2"))
  tab.click(red_flower)
  expect prompt(tab) == "The {red_flower} fits 5 compartments."
  expect tab.count(css(".welcoming")) == 5 and tab.count(css("#compartment-4.welcoming")) == 0

  tab.reload()
  expect tab.texts(css(".cross-count")) == tab.texts(css("#compartment-4 .cross-count")) == ["1"]
  expect described(tab, "B2").starts_with("B2, empty, crossed out {red_flower}, shares")
  expect progress_listed(tab) == ["0 of 6"]
  cross(tab, [red_flower], "B2")
  expect tab.count(css(".cross-count")) == 0 and progress_listed(tab) == []
}

test "P and Hint go by crosses, and Hint says so" {
  set_time_limit(2m)
  tab = open_game()
  cross(tab, [green_flower, red_flower], "C1")
  tab.click(compartment("C1"))
  expect prompt(tab) == "Just one button fits C1. Choose it from the tin."
  tab.press("p")
  expect occupant(tab, "C1") == red_square and tab.count(css(".cross-count, .clashing")) == 0

  tab.click("Undo")
  tab.click("Hint")
  tab.click("Explain")
  expect crossed(tab) == [green_flower, red_flower]
  expect hint_text(tab)
    == "Going by what's pinned and your crosses, just one button fits C1. So C1 takes the {red_square}."
}

test "Hint rubs out a wrong cross, which clashes with its button but doesn't prevent a win" {
  set_time_limit(2m)
  tab = open_game()
  cross(tab, [red_flower], "B2")
  cross(tab, [blue_square], "A1")
  tab.click("Hint")
  expect hint_text(tab) == "Something in A1 isn't right."
  tab.click("Explain")
  expect hint_text(tab) == "Your cross on the {blue_square} in A1 is mistaken."
  tab.click("Rub it out")
  expect tab.texts(css(".cross-count")) == tab.texts(css("#compartment-4 .cross-count")) == ["1"]

  tab.click("Undo")
  tab.click(blue_square)
  expect occupant(tab, "A1") == blue_square
  expect tab.count(css("#compartment-0 .clashing .cross-picture")) == 1
  for at, place in ["B1", "C1", "A2", "B2", "C2"] { put(tab, answer[at + 1], place) }
  expect tab.count(css(".lid")) == 1
}

test "only an empty compartment that's chosen can have buttons crossed out" {
  set_time_limit(2m)
  tab = open_game()
  put(tab, blue_square, "A1")
  if each(false, true) { tab.click(compartment("A1")) }
  saved = storage_of(tab)
  tab.right_click(red_flower)
  tab.press("x")
  expect tab.is_disabled("Cross out") and tab.attribute("Cross out", "aria-pressed") == "false"
  expect storage_of(tab) == saved
}

test "a right click crosses out at once, even a dimmed button, and a plain click still places" {
  set_time_limit(2m)
  tab = open_game()
  tab.click(compartment("A2"))
  for button in [blue_flower, red_square, green_flower, red_flower] { tab.right_click(button) }
  expect crossed(tab) == [blue_flower, red_square, green_flower, red_flower]
  expect tab.attribute(yellow_square, "aria-description") == "doesn't fit"
  expect prompt(tab) == "Nothing in the tin fits A2, so a note, a cross or a button must be wrong."
  tab.right_click(green_flower)
  expect lit(tab) == [green_flower]
  tab.click(green_flower)
  expect occupant(tab, "A2") == green_flower
}

test "crossing out stops when it's pressed again, or the compartment is left or filled" {
  set_time_limit(2m)
  tab = open_game()
  tab.click(compartment("B2"))
  tab.click("Cross out")
  expect tab.attribute("Cross out", "aria-pressed") == "true"
  match each("pressed again", "left", "filled") {
    "pressed again" => tab.click("Cross out")
    "left" => for place in ["C2", "B2"] { tab.click(compartment(place)) }
    else => put(open_game(), red_flower, "B2")
  }

  tab.click(yellow_square)
  expect occupant(tab, "B2") == yellow_square and not described(tab, "B2").contains("crossed")
}

test "crossing out stays off when the compartment that Undo filled is emptied again" {
  set_time_limit(2m)
  tab = open_game()
  put(tab, blue_square, "A1")
  for target in [compartment("A1"), "Put back", "Cross out", "Undo", each("Put back", "Redo")] {
    tab.click(target)
  }

  expect occupant(tab, "A1") == "empty" and tab.attribute("Cross out", "aria-pressed") == "false"
  tab.click(blue_square)
  expect occupant(tab, "A1") == blue_square and not described(tab, "A1").contains("crossed")
}

test "while crossing out, Tab reaches every button, and Enter stays in the tin" {
  tab = open_game()
  type_keys(tab, "down x")
  for _ in 0..6 { type_keys(tab, "tab enter") }
  expect crossed(tab) == answer and tab.texts(css(".cross-count")) == ["6"]
  expect tab.texts(css("[role=status] .sr-only")) == ["6 crossed out."]
  tab.press("enter")
  expect crossed(tab).size == 5
}

test "a cross outlasts its button's moves, and Start over clears it until Undo" {
  set_time_limit(2m)
  tab = open_game()
  cross(tab, [red_flower], "B2")
  put(tab, red_flower, "C2")
  expect tab.texts(css(".cross-count")) == ["1"]
  tab.click("Start over")
  expect tab.count(css(".cross-count")) == 0
  for _ in 0..2 { tab.click("Undo") }
  expect tab.texts(css(".cross-count")) == ["1"] and tab.is_enabled("Start over")
  tab.click("Undo")
  expect tab.count(css(".cross-count")) == 0 and tab.is_disabled("Start over")
}

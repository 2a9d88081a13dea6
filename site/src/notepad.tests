import test_tabs { BrowserTab, css }
import ./player {
  blue_flower, blue_square, compartment, contents, described, green_flower, lit, open_game, prompt,
  red_flower, red_square, yellow_square,
}

with test_tabs

fn shows_note(tab: BrowserTab, name: Str) -> Bool {
  tab.count(css(".note[data-tip='{name}']")) == 1
}

test "a trait goes from yes to no to blank, and the spill follows" {
  tab = open_game()
  tab.click(compartment("B2"))
  tab.click("red")
  expect lit(tab) == [red_square, red_flower] and shows_note(tab, "red")
  tab.click("red")
  expect lit(tab) == [blue_square, blue_flower, green_flower, yellow_square]
  expect shows_note(tab, "not red") and tab.attribute("red", "aria-description") == "crossed out"
  tab.click("red")
  expect lit(tab).size == 6 and tab.count(css(".note")) == 0
}

test "notes on several features add up, and stay in their own compartment" {
  tab = open_game()
  tab.click(compartment("B2"))
  tab.click("square")
  tab.right_click("blue")
  expect lit(tab) == [red_square, yellow_square]
  expect described(tab, "B2").starts_with("B2, empty, noted square, noted not blue, shares")
  tab.click(compartment("B1"))
  expect lit(tab).size == 6 and tab.attribute("square", "aria-description") is none
}

test "noting no for all but one trait shows the one that's left" {
  tab = open_game()
  tab.click(compartment("B1"))
  tab.right_click("large")
  expect shows_note(tab, "small")
  tab.right_click("small")
  expect shows_note(tab, "not small") and shows_note(tab, "not large") and lit(tab) == []
  expect prompt(tab) == "Nothing in the tin fits B1, so a note or a button must be wrong."
}

test "nothing can be noted with no compartment chosen, or about a pinned feature" {
  tab = open_game()
  expect tab.is_disabled("red")
  tab.click(compartment("A1"))
  expect tab.is_enabled("red") and tab.is_disabled("small") and tab.is_disabled("large")
  expect tab.attribute("large", "aria-description") == "pinned"
}

test "a button covers only the notes that it agrees with, and they outlast it" {
  tab = open_game()
  tab.click(compartment("B2"))
  tab.click("square")
  tab.click("yellow")
  tab.click(red_square)
  expect shows_note(tab, "yellow") and not shows_note(tab, "square")
  tab.click(compartment("B2"))
  tab.click("Put back")
  expect shows_note(tab, "square") and lit(tab) == [yellow_square]
}

test "a right click notes no without rubbing out a yes, and isn't a cross" {
  tab = open_game()
  tab.click(compartment("B1"))
  tab.click("blue")
  tab.right_click("red")
  expect contents(tab) == ["B1 noted blue", "B1 noted not red"]
  tab.right_click("blue")
  expect contents(tab) == ["B1 noted not red", "B1 noted not blue"]
  tab.right_click("blue")
  expect contents(tab) == ["B1 noted not red"]
  expect tab.attribute("red", "aria-description") == "crossed out"
  expect tab.count(css(".cross-count")) == 0
}

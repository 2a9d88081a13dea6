import test_tabs { BrowserTab, css }
import ./player {
  blue_flower, blue_square, compartment, cross, described, open_game, red_flower, red_square,
  type_keys,
}

with test_tabs

fn is_drawn_tacked(tab: BrowserTab, name: Str) -> Bool {
  expect tab.count(css(".note[data-tip='{name}']")) == 1
  tab.count(css(".note.tacked[data-tip='{name}']")) == 1
}

test "only the notes that are new in a trial are tacked, in the tray and on the pad" {
  tab = open_game()
  type_keys(tab, "down down right r r t q g g")
  expect is_drawn_tacked(tab, "square") and not is_drawn_tacked(tab, "not red")
  expect tab.attribute("square", "aria-description") == "noted (tacked in)"
  expect tab.attribute("green", "aria-description") == "crossed out (tacked in)"
  expect tab.attribute("red", "aria-description") == "crossed out"
  expect tab.texts(css(".chip.tacked")) == ["green", "square"]
  tab.press("k")
  expect tab.count(css(".tacked")) == 0
}

test "a trait that's left by other notes is tacked if any of them is, and a noted one only if it is" {
  tab = open_game()
  type_keys(tab, "down right q 2 2 t 3 3")
  tab.right_click("round")
  expect is_drawn_tacked(tab, "four holes") and not is_drawn_tacked(tab, "square")
}

test "a note that's taken off and made again in a trial isn't tacked" {
  tab = open_game()
  type_keys(tab, "down right b t b")
  expect is_drawn_tacked(tab, "not blue")
  type_keys(tab, "b b")
  expect not is_drawn_tacked(tab, "blue")
}

test "a compartment counts its tacked crosses apart, and the tin shows which they are" {
  tab = open_game()
  cross(tab, [red_flower], "B2")
  tab.click("Try an idea")
  cross(tab, [blue_square, blue_flower], "B2")
  expect tab.texts(css(".cross-count")) == ["1", "2"]
  expect tab.texts(css(".cross-count.tacked")) == ["2"]
  expect described(tab, "B2").contains("out {red_flower}, crossed out {blue_square} (tacked in), ")

  tab.click(compartment("B2"))
  expect tab.count(css(".cross.tacked")) == 2
  expect tab.count(css("[aria-label='{red_flower}'] + .cross:not(.tacked)")) == 1
  expect tab.attribute(blue_square, "aria-description") == "crossed out for B2 (tacked in)"
  expect tab.attribute(red_flower, "aria-description") == "crossed out for B2"
}

test "a cross or a note that clashes is still drawn as tacked" {
  tab = open_game()
  tab.click("Try an idea")
  cross(tab, [red_square], "B2")
  tab.click(compartment("B2"))
  for label in ["blue", red_square] { tab.click(label) }
  expect tab.count(css(".defied.clashing.tacked")) == 1 and is_drawn_tacked(tab, "blue")
}

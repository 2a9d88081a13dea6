import test_tabs { css, open_tab }
import ./player {
  blue_square, compartment, described, nearly_solve, occupant, open_game, put, red_flower,
  yellow_square,
}

with test_tabs

test "buttons and notes are undone and redone one at a time" {
  tab = open_game()
  expect tab.is_disabled("Undo") and tab.is_disabled("Start over")
  put(tab, blue_square, "A1")
  tab.click(compartment("B2"))
  tab.click("yellow")
  tab.click("Undo")
  expect tab.count(css(".note")) == 0 and occupant(tab, "A1") == blue_square
  tab.click("Undo")
  expect occupant(tab, "A1") == "empty" and tab.is_disabled("Undo")
  tab.click("Redo")
  tab.click("Redo")
  expect described(tab, "B2").contains("noted yellow") and tab.is_disabled("Redo")
}

test "starting over can be undone, even from a solved tray" {
  tab = open_game()
  nearly_solve(tab)
  put(tab, red_flower, "C2")
  tab.click("Start over")
  expect tab.count(css(".piece")) == 6 and tab.count(css(".lid")) == 0
  tab.click("Undo")
  expect tab.count(css(".lid")) == 1
}

test "Undo never reaches into another handful, or over another tab's move" {
  tab = open_game()
  put(tab, blue_square, "A1")
  tab.click("New handful")
  expect tab.is_disabled("Undo")

  tab.back()
  put(tab, red_flower, "C2")
  put(open_game(), yellow_square, "B2")
  expect tab.is_disabled("Undo")
}

test "an old hint doesn't come back when the tray is started over" {
  tab = open_game()
  for step in ["Hint", "Explain", "Note it", "Start over"] { tab.click(step) }
  expect tab.count(css(".hint")) == 0 and tab.is_visible("Hint")
}

test "Start over can still be undone after a game in another tab" {
  tab = open_game()
  put(tab, blue_square, "A1")
  tab.click("Start over")
  open_tab("/?tray=thimble&handful=2").press("h")
  tab.click("Undo")
  expect occupant(tab, "A1") == blue_square
}

// Trying an idea.
import test_tabs { BrowserTab, css, open_tab, wait }
import ./player {
  blue_flower, blue_square, compartment, crossed, described, green_flower, is_trying, lit,
  nearly_solve, occupant, open_game, progress_listed, put, red_flower, red_square, tacked_buttons,
  type_keys,
}

with test_tabs

test "a trial outlasts a reload, and its guess is unpicked and crossed out as one move" {
  set_time_limit(2m)
  tab = open_game()
  tab.click(compartment("B1"))
  for label in ["blue", "Try an idea"] { tab.click(label) }
  tab.click(compartment("A2"))
  tab.click(red_square)
  tab.click(compartment("A1"))
  expect player.prompt(tab).starts_with("Nothing in the tin fits A1")
  tab.click(compartment("B1"))
  tab.click("red")
  tab.reload()
  expect is_trying(tab) and tacked_buttons(tab) == ["A2"]
  expect tab.count(css("#compartment-1 .tacked[data-tip='red']")) == 1
  expect described(tab, "B1").starts_with("B1, empty, noted red (tacked in), shares")
  expect tab.attribute("Unpick and cross out", "data-tip") == "Crosses out the {red_square} for A2"

  tab.click("Unpick and cross out")
  expect not is_trying(tab) and tab.count(css(".occupant")) == 0
  expect described(tab, "B1").starts_with("B1, empty, noted blue, shares")
  tab.click(compartment("A2"))
  expect lit(tab) == [green_flower, red_flower] and crossed(tab) == [red_square]

  tab.click("Undo")
  expect is_trying(tab) and occupant(tab, "A2") == red_square
  expect described(tab, "B1").contains("noted red") and not described(tab, "A2").contains("crossed")
}

test "a trial on an empty tray is listed, and Undo brings it back after Start over" {
  set_time_limit(2m)
  tab = open_game()
  tab.resize(1280, 800)
  wait(1s)
  put(tab, blue_square, "A1")
  put(tab, blue_flower, "B1")
  tab.click("Try an idea")
  tab.drag(compartment("A1"), compartment("B1"))
  expect occupant(tab, "A1") == blue_flower and not tab.is_visible("Unpick and cross out")
  expect tacked_buttons(tab) == ["A1", "B1"]
  for place in ["A1", "B1"] { tab.drag(compartment(place), css(".floor")) }
  expect progress_listed(tab) == ["0 of 6", "Trying an idea"]

  tab.click("Start over")
  expect not is_trying(tab) and progress_listed(tab) == []
  for label in ["Undo", "Unpick"] { tab.click(label) }
  expect occupant(tab, "A1") == blue_square and occupant(tab, "B1") == blue_flower
  expect tacked_buttons(tab) == []
}

test "Unpick doesn't lower the count of hints, and solving the tray ends a trial until Undo" {
  set_time_limit(2m)
  tab = open_game()
  nearly_solve(tab)
  for label in ["Try an idea", "Hint", "Unpick", "Try an idea"] { tab.click(label) }
  put(tab, red_flower, "C2")
  wait(2s)
  expect tab.texts(css(".tally")) == ["6 buttons, with 1 hint"] and tacked_buttons(tab) == []
  tab.press("t")
  expect not is_trying(tab) and tab.is_disabled("Try an idea")

  tab.click("Undo")
  expect is_trying(tab) and tab.count(css(".occupant")) == 5 and tacked_buttons(tab) == []
}

test "another tab follows a trial and can end it, and a move that was undone isn't its first" {
  set_time_limit(2m)
  (first, second) = (open_game(), open_game())
  first.click("Try an idea")
  put(first, red_flower, "A2")
  first.click("Undo")
  expect is_trying(first) and not first.is_visible("Unpick and cross out")
  put(first, red_square, "C1")
  expect is_trying(second) and occupant(second, "C1") == red_square
  expect tacked_buttons(second) == ["C1"]

  second.click("Unpick and cross out")
  for tab in [first, second] {
    expect not is_trying(tab) and tab.count(css(".occupant")) == 0
    expect tab.texts(css(".cross-count")) == ["1"]
    expect described(tab, "C1").contains("crossed out {red_square}")
  }

  expect first.is_disabled("Undo")
  for label in ["Hint", "Explain"] { first.click(label) }
  expect first.texts(css(".hint")) == ["Your cross on the {red_square} in C1 is mistaken."]
}

test "following a hint is a move of the trial, which waits while another handful is played" {
  tab = open_game()
  type_keys(tab, "down down s t h h h")
  expect occupant(tab, "A2") == green_flower
  tab.visit("/?tray=thimble&handful=2")
  expect not is_trying(tab)
  tab.visit("/")
  tab.press("c")
  expect described(tab, "A2").starts_with("A2, empty, pinned four holes, noted small, crossed out")
}

test "beginning a trial is one move for Undo and Redo, and so is each way of ending it" {
  tab = open_game()
  type_keys(tab, "down down s t ctrl+z")
  expect not is_trying(tab) and described(tab, "A2").contains("noted small")

  ending = each("k", "u", "c")
  type_keys(tab, "ctrl+shift+z p t {ending}")
  ended = described(tab, "A2")
  expect not is_trying(tab) and ended.contains(green_flower) == (ending != "u")
  expect (occupant(tab, "A2") == green_flower) == (ending == "k")

  tab.press("ctrl+z")
  expect is_trying(tab) and occupant(tab, "A2") == green_flower
  tab.press("ctrl+shift+z")
  expect not is_trying(tab) and described(tab, "A2") == ended
}

test "the focus stays by the trial's buttons as they come and go" {
  tab = open_game()
  tab.press_in("Try an idea", "enter")
  tab.press("tab")
  expect tab.is_focused("Keep")
  type_keys(tab, "tab enter tab")
  expect tab.is_focused("Try an idea")
}

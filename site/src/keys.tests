import test_tabs { BrowserTab, css, open_tab, role, wait }
import ./player {
  blue_square, compartment, described, green_flower, nearly_solve, occupant, open_game, put,
  red_flower, set_storage, solve_by_hints, storage_of, type_keys, yellow_square,
}

with test_tabs

test "the arrows begin at A1, and stop at the tray's edges" {
  tab = open_game()
  type_keys(tab, "right")
  expect tab.is_visible("Notes for A1")
  type_keys(tab, "up right right right")
  expect tab.is_visible("Notes for C1") and tab.is_focused(compartment("C1"))
  type_keys(tab, "down down left")
  expect tab.is_visible("Notes for B2")
  type_keys(tab, "escape r")
  expect tab.is_visible("Notes") and tab.is_disabled("Undo")
}

test "each trait has its own key" {
  expect Set.of(commands().map(it => it.keys)).size == commands().size
  tab = open_game()
  type_keys(tab, "down down right y q l 2 r r")
  expect described(tab, "B2").contains("noted square, noted large, noted two holes, noted not red")
}

test "a key can't note a feature that's pinned" {
  tab = open_game()
  type_keys(tab, "down s")
  expect tab.is_disabled("Undo")
}

test "P places a button only when it's the one that fits" {
  tab = open_game()
  type_keys(tab, "down down p")
  expect occupant(tab, "A2") == "empty"
  type_keys(tab, "s p")
  expect occupant(tab, "A2") == green_flower
  type_keys(tab, "left backspace")
  expect occupant(tab, "A2") == "empty"
  type_keys(tab, "ctrl+z")
  expect occupant(tab, "A2") == green_flower
}

test "Tab goes from the tray to the buttons that fit, and Enter places one" {
  tab = open_game()
  type_keys(tab, "down b tab")
  expect tab.is_focused(blue_square)
  type_keys(tab, "enter")
  expect occupant(tab, "A1") == blue_square and tab.is_focused(compartment("A1"))
}

test "a button that's picked up by the keys is carried by the arrows" {
  tab = open_game()
  tab.press_in(yellow_square, "enter")
  type_keys(tab, "right down enter")
  expect occupant(tab, "B2") == yellow_square
}

test "H steps through a hint, and Escape hides it" {
  tab = open_game()
  type_keys(tab, "h h")
  expect tab.is_visible("Note it")
  type_keys(tab, "escape")
  expect tab.count(css(".hint")) == 0
}

test "a held key doesn't run through the hints, but does go on moving" {
  tab = open_game()
  tab.key_down("h")
  for _ in 0..5 { tab.key_repeat("h") }
  tab.key_up("h")
  expect tab.is_visible("Explain")
  tab.key_down("right")
  tab.key_repeat("right")
  expect tab.is_visible("Notes for C2")
}

test "a solved tray has no hint to give, even if a note under it is wrong" {
  tab = open_game()
  type_keys(tab, "down r escape")
  nearly_solve(tab)
  put(tab, red_flower, "C2")
  type_keys(tab, "h")
  expect tab.count(css(".hint")) == 0 and tab.count(css(".lid")) == 1
}

test "whatever a key does, it saves a game only if it changes the tray, takes a hint or begins a trial" {
  tab = open_game()
  blank = described(tab, "A1")
  is_chosen = each(false, true)
  for command in commands() {
    if is_chosen { tab.press_in(compartment("A1"), "enter") }
    tab.press(command.keys.replace("mod", "ctrl"))
    is_played = described(tab, "A1") != blank or tab.count(css(".hint, .ribbon")) == 1
    expect (command.keys, storage_of(tab).size > 0) == (command.keys, is_played)
    tab.press("escape")
    set_storage(tab, Map())
  }
}

// Presses a key many times, and gives each tooltip that appears.
fn tips_by(tab: BrowserTab, key: Str, presses: Int) -> Set<Text> {
  var tips = Set<Text>()
  for _ in 0..presses {
    tab.press(key)
    wait(400ms)
    for tip in tab.texts(role(:tooltip)) { tips.add(tip) }
  }

  tips
}

test "the keys can find out what the buttons across each of a compartment's numbers share" {
  tab = open_game()
  for (button, place) in [(blue_square, "A1"), (red_flower, "B1"), (yellow_square, "A2")] {
    tab.press_in(compartment(place), "enter")
    tab.press_in(button, "enter")
  }

  tab.press_in(compartment("A1"), "enter")
  expect tips_by(tab, "n", 3) == Set.of([
    "A1 and B1 must share exactly 2 features, but they share size.",
    "A1 and A2 must share nothing, but they share shape and size.",
  ])
  expect tab.is_focused(compartment("A1"))
}

// The pad names the chosen compartment's pins and notes, so the keys don't need their tooltips.
test "the keys can show every other tooltip, on a solved tray or an unsolved one" {
  set_time_limit(2m)
  tab = open_tab("/")
  solve_by_hints(tab)
  if each(false, true) { tab.visit("/?tray=pincushion&handful=1") }

  var tips = tips_by(tab, "n", 12)
  tab.focus(css("#level-heirloom"))
  for tip in tips_by(tab, "shift+tab", 3) { tips.add(tip) }
  for tip in tips_by(tab, "tab", 22) { tips.add(tip) }
  expect tips.size == tab.count(css("[data-tip]:not(.anchor):not(.note):not([disabled])"))
}

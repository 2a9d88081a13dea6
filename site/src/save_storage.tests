// What one tab saves and loads. tabs.tests has several tabs at once.
import test_tabs { css, open_blank_tab }
import ./planting { Form, plant, saved_game, yellow_in_b2 }
import ./player {
  blue_flower, blue_square, compartment, contents, described, green_flower, handfuls_listed,
  occupant, open_game, plate, put, red_square, set_storage, storage_of, type_keys, yellow_square,
}

with test_tabs

const unsaved = "Your changes couldn't be saved on this device."

test "buttons and notes outlast a reload, and a visit to the bare address" {
  set_time_limit(2m)
  tab = open_game()
  put(tab, blue_square, "A1")
  tab.click(compartment("B2"))
  tab.click("yellow")
  if each(true, false) { tab.reload() } else { tab.visit("/") }
  expect plate(tab) == "Handful No. 1" and occupant(tab, "A1") == blue_square
  expect described(tab, "B2").contains("noted yellow")
}

test "a key that changes nothing doesn't push an unfinished game aside" {
  tab = open_game()
  put(tab, blue_square, "A1")
  tab.click("New handful")
  tab.press("down")
  tab.press("backspace")
  tab.visit("/")
  expect plate(tab) == "Handful No. 1"
}

test "the game goes on when nothing can be saved, or what's saved is damaged" {
  tab = open_game()
  if each(true, false) {
    tab.set_storage_full(true)
  } else {
    tab.store(:local, "games", "\{nonsense")
  }

  put(tab, blue_square, "A1")
  put(tab, yellow_square, "B2")
  expect occupant(tab, "A1") == blue_square and occupant(tab, "B2") == yellow_square
}

test "what can't be saved is said once, loses nothing older, and is saved when there's room" {
  set_time_limit(2m)
  tab = open_blank_tab()
  plant(tab, :own_keys, [saved_game(1, yellow_in_b2)])
  start = storage_of(tab)
  tab.visit("/?tray=thimble&handful=1")
  tab.set_storage_full(true)
  type_keys(tab, "down right g o")
  expect tab.count(css(".toast")) == 1 and storage_of(tab) == start
  expect tab.is_visible(unsaved)

  tab.set_storage_full(false)
  tab.press_in("New handful", "enter")
  tab.press("h")
  tab.visit("/?tray=thimble&handful=1")
  expect contents(tab) == ["B1 noted green", "B1 noted round", "B2 noted yellow"]
  expect storage_of(tab).size == 2
}

test "it's said again if saving fails again, after it has worked" {
  set_time_limit(2m)
  tab = open_game()
  tab.set_storage_full(true)
  put(tab, blue_square, "A1")
  put(tab, blue_flower, "B1")
  expect tab.count(css(".toast")) == 1 and tab.is_visible(unsaved)
  tab.click(css(".toast button"))

  tab.set_storage_full(false)
  put(tab, red_square, "C1")
  expect tab.count(css(".toast")) == 0

  tab.set_storage_full(true)
  put(tab, green_flower, "A2")
  expect tab.is_visible(unsaved) and tab.count(css(".occupant")) == 4
  tab.reload()
  expect contents(tab) == ["A1 {blue_square}", "B1 {blue_flower}", "C1 {red_square}"]
}

test "whichever game is damaged, and however, the others are loaded and outlast a save" {
  set_time_limit(5m)
  damages: List<(Text, Text)> = [
    ("thimble", "trunk"),
    (`"seed":`, `"seed":-`),
    (`"board"`, `"tray"`),
    ("[null", `[{"color":"round","shape":"round","size":"small","holes":"two_holes"}`),
    (`"at":4`, `"at":6`),
    ("true}", `true},{"at":4,"trait":"yellow","is_present":false}`),
    (`"hints_taken":0`, `"hints_taken":"some"`),
  ]

  tab = open_game()
  (broken, form) = (each(0..3), each(Form.all))
  for (right, wrong) in damages {
    set_storage(tab, Map())
    plant(tab, form, List.filled_by(3, index => {
      game = saved_game(if index == broken { 9 } else { index + 2 }, yellow_in_b2)
      if index == broken { game.replace(right, wrong) } else { game }
    }))

    planted = storage_of(tab)
    tab.reload()
    tab.press("h")
    expect storage_of(tab).size == planted.size + 1
    tab.reload()
    expect handfuls_listed(tab).sorted()
      == [0, 1, 2].filter(it => it != broken).map(it => "Handful No. {it + 2}")
  }
}

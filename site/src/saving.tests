// What one tab saves and loads. tabs.tests has several tabs at once.
import test_tabs { css, open_blank_tab }
import ./planting { Form, blank_board, count_own_keys, plant, saved_game, yellow_in_b2 }
import ./player {
  blue_flower, blue_square, compartment, contents, described, green_flower, handfuls_listed,
  occupant, open_game, plate, put, red_square, set_storage, storage_of, type_keys, yellow_square,
}

with test_tabs

const unsaved = "Your changes couldn't be saved on this device."

test "buttons and notes outlast a reload, and a visit to the bare address" {
  set_time_limit(2m)
  tab = open_game()
  put(tab, blue_square, "A1")
  tab.click(compartment("B2"))
  tab.click("yellow")
  if each(true, false) { tab.reload() } else { tab.visit("/") }
  expect plate(tab) == "Handful No. 1" and occupant(tab, "A1") == blue_square
  expect described(tab, "B2").contains("noted yellow")
}

test "a key that changes nothing doesn't push an unfinished game aside" {
  tab = open_game()
  put(tab, blue_square, "A1")
  tab.click("New handful")
  tab.press("down")
  tab.press("backspace")
  tab.visit("/")
  expect plate(tab) == "Handful No. 1"
}

test "the game goes on when nothing can be saved, or what's saved is damaged" {
  tab = open_game()
  if each(true, false) {
    tab.set_storage_full(true)
  } else {
    tab.store(:local, "games", "\{nonsense")
  }

  put(tab, blue_square, "A1")
  put(tab, yellow_square, "B2")
  expect occupant(tab, "A1") == blue_square and occupant(tab, "B2") == yellow_square
}

test "what can't be saved is said once, loses nothing older, and is saved when there's room" {
  set_time_limit(2m)
  tab = open_blank_tab()
  plant(tab, :own_keys, [saved_game(1, yellow_in_b2)])
  start = storage_of(tab)
  tab.visit("/?tray=thimble&handful=1")
  tab.set_storage_full(true)
  type_keys(tab, "down right g o")
  expect tab.count(css(".toast")) == 1 and storage_of(tab) == start
  expect tab.is_visible(unsaved)

  tab.set_storage_full(false)
  tab.press_in("New handful", "enter")
  tab.press("h")
  tab.visit("/?tray=thimble&handful=1")
  expect contents(tab) == ["B1 noted green", "B1 noted round", "B2 noted yellow"]
  expect storage_of(tab).size == 2
}

test "it's said again if saving fails again, after it has worked" {
  set_time_limit(2m)
  tab = open_game()
  tab.set_storage_full(true)
  put(tab, blue_square, "A1")
  put(tab, blue_flower, "B1")
  expect tab.count(css(".toast")) == 1 and tab.is_visible(unsaved)
  tab.click(css(".toast button"))

  tab.set_storage_full(false)
  put(tab, red_square, "C1")
  expect tab.count(css(".toast")) == 0

  tab.set_storage_full(true)
  put(tab, green_flower, "A2")
  expect tab.is_visible(unsaved) and tab.count(css(".occupant")) == 4
  tab.reload()
  expect contents(tab) == ["A1 {blue_square}", "B1 {blue_flower}", "C1 {red_square}"]
}

test "whichever game is damaged, and however, the others are loaded and outlast a save" {
  set_time_limit(5m)
  damages: List<(Text, Text)> = [
    ("thimble", "trunk"),
    (`"seed":`, `"seed":-`),
    (`"board"`, `"tray"`),
    ("[null", `[{"color":"round","shape":"round","size":"small","holes":"two_holes"}`),
    (`"at":4`, `"at":6`),
    ("true}", `true},{"at":4,"trait":"yellow","is_present":false}`),
    (`"hints_taken":0`, `"hints_taken":"some"`),
  ]

  tab = open_game()
  (broken, form) = (each(0..3), each(Form.all))
  for (right, wrong) in damages {
    set_storage(tab, Map())
    plant(tab, form, List.filled_by(3, index => {
      game = saved_game(if index == broken { 9 } else { index + 2 }, yellow_in_b2)
      if index == broken { game.replace(right, wrong) } else { game }
    }))

    planted = storage_of(tab)
    tab.reload()
    tab.press("h")
    expect storage_of(tab).size == planted.size + 1
    tab.reload()
    expect handfuls_listed(tab).sorted()
      == [0, 1, 2].filter(it => it != broken).map(it => "Handful No. {it + 2}")
  }
}

test "a saved game that can't be read doesn't take the others with it" {
  tab = open_game()
  stranger = `{"deal":{"level":"trunk","seed":1},"board":{"placed":[],"notes":[]}}`
  plant(tab, :old_key, [stranger, saved_game(1, yellow_in_b2)])
  tab.reload()
  expect described(tab, "B2").contains("noted yellow")

  // The next save drops it, but not without a copy.
  put(tab, blue_square, "A1")
  expect (tab.stored(:local, "games.replaced") else "").contains(stranger)
}

test "a game leaves the old key when it's played, and not when it's opened" {
  set_time_limit(2m)
  tab = open_blank_tab()
  plant(tab, :old_key, [1, 2, 3].map(seed => saved_game(seed, yellow_in_b2)))
  planted = storage_of(tab)
  tab.visit("/?tray=thimble&handful=1")
  expect handfuls_listed(tab) == [3, 2, 1].map(it => "Handful No. {it}")
  expect storage_of(tab) == planted

  put(tab, blue_square, "A1")
  tab.visit("/")
  expect plate(tab) == "Handful No. 1" and contents(tab) == ["A1 {blue_square}", "B2 noted yellow"]
  expect handfuls_listed(tab) == [1, 3, 2].map(it => "Handful No. {it}")
  left = tab.stored(:local, "games") else ""
  expect [1, 2, 3].filter(seed => left.contains(`"seed":` + "{seed}")) == [2, 3]
}

test "a game from an earlier version doesn't come back once it's been cleared and pushed off" {
  set_time_limit(3m)
  tab = open_blank_tab()
  plant(tab, :old_key, [saved_game(1, yellow_in_b2)])
  tab.visit("/?tray=thimble&handful=1")
  expect contents(tab) == ["B2 noted yellow"]
  tab.press_in("Start over", "enter")

  // These were played after it, and the hint makes 101 blank games.
  plant(tab, :own_keys, List.filled_by(99, it => saved_game(it + 2, blank_board)), is_heard: false)
  tab.visit("/?tray=thimble&handful=101")
  tab.press("h")
  expect count_own_keys(tab) == 100
  tab.visit("/?tray=thimble&handful=1")
  expect contents(tab) == []
}

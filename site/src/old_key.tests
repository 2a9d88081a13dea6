// seeds.tests also opens games just as the first versions saved them.
import test_tabs { open_blank_tab }
import ./planting { blank_board, count_own_keys, plant, saved_game, yellow_in_b2 }
import ./player {
  blue_square, contents, described, handfuls_listed, open_game, plate, put, storage_of,
}

with test_tabs

test "a game leaves the old key when it's played, and not when it's opened" {
  set_time_limit(2m)
  tab = open_blank_tab()
  plant(tab, :old_key, [1, 2, 3].map(seed => saved_game(seed, yellow_in_b2)))
  planted = storage_of(tab)
  tab.visit("/?tray=thimble&handful=1")
  expect handfuls_listed(tab) == [3, 2, 1].map(it => "Handful No. {it}")
  expect storage_of(tab) == planted

  put(tab, blue_square, "A1")
  tab.visit("/")
  expect plate(tab) == "Handful No. 1" and contents(tab) == ["A1 {blue_square}", "B2 noted yellow"]
  expect handfuls_listed(tab) == [1, 3, 2].map(it => "Handful No. {it}")
  left = tab.stored(:local, "games") else ""
  expect [1, 2, 3].filter(seed => left.contains(`"seed":` + "{seed}")) == [2, 3]
}

test "a saved game that can't be read doesn't take the others with it" {
  tab = open_game()
  stranger = `{"deal":{"level":"trunk","seed":1},"board":{"placed":[],"notes":[]}}`
  plant(tab, :old_key, [stranger, saved_game(1, yellow_in_b2)])
  tab.reload()
  expect described(tab, "B2").contains("noted yellow")

  // The next save drops it, but not without a copy.
  put(tab, blue_square, "A1")
  expect (tab.stored(:local, "games.replaced") else "").contains(stranger)
}

test "a game from an earlier version doesn't come back once it's been cleared and pushed off" {
  set_time_limit(3m)
  tab = open_blank_tab()
  plant(tab, :old_key, [saved_game(1, yellow_in_b2)])
  tab.visit("/?tray=thimble&handful=1")
  expect contents(tab) == ["B2 noted yellow"]
  tab.press_in("Start over", "enter")

  // These were played after it, and the hint makes 101 blank games.
  plant(tab, :own_keys, List.filled_by(99, it => saved_game(it + 2, blank_board)), is_heard: false)
  tab.visit("/?tray=thimble&handful=101")
  tab.press("h")
  expect count_own_keys(tab) == 100
  tab.visit("/?tray=thimble&handful=1")
  expect contents(tab) == []
}

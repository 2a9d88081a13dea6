import test_tabs { BrowserTab, css, open_tab, wait }
import ./boxes { are_apart, encloses }
import ./player { nearly_solve, open_game, put, red_flower, solve_by_hints }

with test_tabs

test "the lid counts no hints for a tray solved alone, and leads on to more" {
  tab = open_game()
  nearly_solve(tab)
  put(tab, red_flower, "C2")
  wait(2s)
  expect tab.texts(css(".tally")) == ["6 buttons, without a hint"]

  wants_larger = each(true, false)
  tab.click(if wants_larger { "Try the Pincushion" } else { "Another handful" })
  expect tab.count(css(".piece")) == if wants_larger { 9 } else { 6 }
  expect tab.count(css(".lid")) == 0
}

fn choices(tab: BrowserTab) -> List<Text> { tab.texts(css(".lid :is(a, button)")) }

// A test's clock starts on 1 March 2027.
test "yesterday's lid leads to today's handful, until that's solved" {
  set_time_limit(2m)
  tab = open_tab("/")
  solve_by_hints(tab)
  expect choices(tab) == ["Another handful", "Try the Pincushion"]
  bookmark = tab.address()
  tab.close()

  wait(24h)
  next_day = open_tab(bookmark)
  expect choices(next_day) == ["Today's handful", "Another handful", "Try the Pincushion"]
  next_day.press_in("Today's handful", "enter")
  expect next_day.address() == "/?tray=thimble&handful=20270302"
  solve_by_hints(next_day)
  next_day.back()
  expect next_day.address() == "/?tray=thimble&handful=20270301"
  expect choices(next_day) == ["Another handful", "Try the Pincushion"]
}

test "any lid leads to today's handful at its own size, with the moves that were made there" {
  set_time_limit(2m)
  tab = open_tab("/")
  solve_by_hints(tab)
  tab.visit("/?tray=pincushion&handful=20270301")
  while tab.count(css(".occupant")) == 0 { tab.press("h") }

  tab.visit("/?tray=pincushion&handful=1")
  solve_by_hints(tab)
  tab.press_in("Today's handful", "enter")
  expect tab.address() == "/?tray=pincushion&handful=20270301"
  expect tab.count(css(".occupant")) == 1
}

test "all three choices fit on the smallest lid" {
  set_time_limit(2m)
  tab = open_game()
  nearly_solve(tab)
  put(tab, red_flower, "C2")
  wait(2s)
  for (width, height) in [(320, 800), (390, 800), (840, 600), (1280, 800)] {
    tab.resize(width, height)
    lid = tab.bounding_box(css(".lid"))
    parts = tab.bounding_boxes(css(".lid :is(h2, .tally, a, button)"))
    expect parts.size == 5 and are_apart(parts) and parts.all(part => encloses(lid, part))
  }
}

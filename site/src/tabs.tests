// Several tabs that save. A busy tab works on its own copy of the storage, and its changes reach
// the others later. So in a race each tab has a browser to itself, and `catch_up` joins them.
import random { Rng }
import test_tabs { BrowserTab, css, open_blank_tab, open_tab, wait }
import ./player {
  blue_square, compartment, contents, copied_link, described, handfuls_listed, is_trying,
  nearly_solve, occupant, open_game, pass_on, progress_listed, put, question, set_storage,
  storage_of, type_keys, yellow_square,
}

with test_tabs

fn address(seed: Int) -> Text { "/?tray=thimble&handful={seed}" }

fn open_from(start: Map<Text, Text>, path: Str, browser: Str) -> BrowserTab {
  tab = open_blank_tab(browser: browser)
  set_storage(tab, start)
  tab.visit(path)
  tab
}

// The tabs all began with `start`. Their changes land in this order, and then each hears of them.
fn catch_up(start: Map<Text, Text>, tabs: [BrowserTab]) {
  for tab in tabs[1..] { pass_on(tabs[0], start, storage_of(tab)) }
  for tab in tabs[1..] { set_storage(tab, storage_of(tabs[0])) }
}

// Each of these begins a tray. A hint's three steps are also two saves.
const openings: List<Text> = [
  "down right g",
  "h h h",
  "t",
  "down right right y y o",
  "h h h t h h h",
]

fn any_opening(edit rng: Rng) -> Text { "{openings[rng.below(openings.size)]} escape" }

fn link_to(seed: Int) -> Text {
  tab = open_from(Map(), address(seed), "sender {seed}")
  type_keys(tab, "down down r o s 2 m")
  copied_link(tab)
}

test "whatever tabs save at once for different handfuls, all of it is kept" {
  set_time_limit(5m)
  var rng = random.new(each(0..8))
  earlier = open_from(Map(), "/", "earlier")
  is_begun = List.filled_by(3, _ => rng.below(2) == 0)
  for seed in 0..3 {
    earlier.visit(address(seed))
    if is_begun[seed] { type_keys(earlier, any_opening(edit rng)) }
  }

  start = storage_of(earlier)
  var tabs = List<BrowserTab>()
  for seed in 0..3 {
    by_link = not is_begun[seed] and rng.below(2) == 0
    tab = open_from(start, if by_link { link_to(seed) } else { address(seed) }, "tab {seed}")
    if not by_link { type_keys(tab, any_opening(edit rng)) }
    tabs.push(tab)
    wait(Duration.from_ms(rng.below(2)))
  }

  rng.shuffle(edit tabs)
  trays = tabs.map(tab => (contents(tab), is_trying(tab), tab.is_enabled("Undo")))
  catch_up(start, tabs)
  expect tabs.map(tab => (contents(tab), is_trying(tab), tab.is_enabled("Undo"))) == trays
  for index, tab in tabs {
    tab.reload()
    expect (contents(tab), is_trying(tab)) == (trays[index].0, trays[index].1)
  }

  expect handfuls_listed(tabs[0]).sorted() == List.filled_by(3, seed => "Handful No. {seed}")
}

// Plays in one tab and opens a link for that handful in another, with neither hearing of the other.
fn race_a_link(keys: Str) -> (BrowserTab, BrowserTab, List<Text>, List<Text>) {
  link = link_to(1)
  own = open_from(Map(), address(1), "own")
  type_keys(own, keys)
  wait(each(0ms, 300ms))
  linked = open_from(Map(), link, "linked")
  (own_tray, sent_tray) = (contents(own), contents(linked))
  catch_up(Map(), each([own, linked], [linked, own]))
  (own, linked, own_tray, sent_tray)
}

test "however a tray is begun while a link for it is loading, the link asks" {
  set_time_limit(5m)
  (own, linked, own_tray, sent_tray) = race_a_link(each(openings))
  expect contents(own) == own_tray and own.is_enabled("Undo") and not own.is_visible(question)
  expect contents(linked) == own_tray and linked.is_visible(question)
  linked.reload()
  linked.press_in("Take the link's tray", "enter")
  set_storage(own, storage_of(linked))
  expect contents(own) == contents(linked) == sent_tray and linked.address() == address(1)
}

test "a hint that's taken meanwhile begins nothing, so the link is laid out" {
  set_time_limit(2m)
  (_, linked, _, sent_tray) = race_a_link("h")
  expect contents(linked) == sent_tray and not linked.is_visible(question)
  expect linked.address() == address(1) and progress_listed(linked) == ["0 of 6"]
}

test "of two moves on one tray at once, the earlier is kept, whichever lands last" {
  set_time_limit(2m)
  (first, second) = (open_from(Map(), address(1), "first"), open_from(Map(), address(1), "second"))
  type_keys(first, "down right g")
  wait(1ms)
  type_keys(second, "down right y")
  catch_up(Map(), each([first, second], [second, first]))
  expect contents(first) == contents(second) == ["B1 noted green"]
}

test "a move on a link's tray, in a tab that has heard of it, asks nothing" {
  set_time_limit(2m)
  link = link_to(1)
  (own, linked) = (open_tab(address(1)), open_tab(link))
  type_keys(own, "down right g")
  expect contents(own).size == 4 and contents(linked) == contents(own)
  expect not linked.is_visible(question) and linked.address() == address(1)
}

test "two tabs on one handful keep each other's moves" {
  first = open_game()
  second = open_game()
  put(first, blue_square, "A1")
  put(second, yellow_square, "B2")
  expect occupant(first, "B2") == yellow_square and occupant(second, "A1") == blue_square
}

test "a tab that hasn't heard of another's moves doesn't wipe them out with a hint" {
  other = open_tab("/?tray=thimble&handful=1", browser: "other")
  nearly_solve(other)
  tab = open_game()
  set_storage(tab, storage_of(other), is_heard: false)
  tab.press("h")
  tab.reload()
  expect tab.count(css(".occupant")) == 5
}

test "nothing that's done in a tab that's behind loses a newer note, or counts an unseen hint" {
  set_time_limit(2m)
  tab = open_game()

  // This leaves B2 filled and chosen, with something to undo and something to redo.
  for target in [yellow_square, compartment("B2"), compartment("B2")] {
    tab.press_in(target, "enter")
  }

  type_keys(tab, "f ctrl+z")

  other = open_tab("/?tray=thimble&handful=1", browser: "other")
  set_storage(other, storage_of(tab))
  other.press_in(compartment("C2"), "enter")
  other.press("r")
  newer = storage_of(other)
  set_storage(tab, newer, is_heard: false)

  tab.press_in(
    each(blue_square, "green", "Put back", "Undo", "Redo", "Start over", "Hint"),
    "enter",
  )
  expect storage_of(tab) == newer
  expect described(tab, "C2").contains("noted red")
}

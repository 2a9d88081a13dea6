// Tabs that save at the same time. A busy tab works on its own copy of the storage, and its changes
// reach the others later. So here each tab has a browser to itself, and `catch_up` joins them.
import random { Rng }
import test_tabs { BrowserTab, css, open_blank_tab, wait }
import ./player { contents, copied_link, is_trying, progress_listed, saved }

with test_tabs

const question = "Replace your tray?"

fn address(seed: Int) -> Text { "/?tray=thimble&handful={seed}" }

fn press(tab: BrowserTab, keys: Str) {
  for key in keys.words() { tab.press(key) }
}

// Changes a tab's storage, as another tab did its own in going from `before` to `after`.
fn pass_on(tab: BrowserTab, before: Map<Text, Text>, after: Map<Text, Text>) {
  for key, text in after {
    if before.get(key) != text { tab.store(:local, key, text) }
  }

  for key, _ in before {
    if not after.has(key) { tab.store(:local, key, none) }
  }
}

fn open_from(start: Map<Text, Text>, path: Str, browser: Str) -> BrowserTab {
  tab = open_blank_tab(browser: browser)
  pass_on(tab, Map(), start)
  tab.visit(path)
  tab
}

// The tabs all began with `start`. Their changes land in this order, and then each hears of them.
fn catch_up(start: Map<Text, Text>, tabs: [BrowserTab]) {
  for tab in tabs[1..] { pass_on(tabs[0], start, saved(tab)) }
  for tab in tabs[1..] { pass_on(tab, saved(tab), saved(tabs[0])) }
}

// Each of these begins a tray. A hint's three steps are also two saves.
const openings: List<Text> = [
  "down right g",
  "h h h",
  "t",
  "down right right y y o",
  "h h h t h h h",
]

fn any_opening(edit rng: Rng) -> Text { "{openings[rng.below(openings.size)]} escape" }

fn link_to(seed: Int) -> Text {
  tab = open_from(Map(), address(seed), "sender {seed}")
  press(tab, "down down r o s 2 m")
  copied_link(tab)
}

test "whatever tabs save at once for different handfuls, all of it is kept" {
  set_time_limit(5m)
  var rng = random.new(each(0..8))
  earlier = open_from(Map(), "/", "earlier")
  is_begun = List.filled_by(3, _ => rng.below(2) == 0)
  for seed in 0..3 {
    earlier.visit(address(seed))
    if is_begun[seed] { press(earlier, any_opening(edit rng)) }
  }

  start = saved(earlier)
  var tabs = List<BrowserTab>()
  for seed in 0..3 {
    by_link = not is_begun[seed] and rng.below(2) == 0
    tab = open_from(start, if by_link { link_to(seed) } else { address(seed) }, "tab {seed}")
    if not by_link { press(tab, any_opening(edit rng)) }
    tabs.push(tab)
    wait(Duration.from_ms(rng.below(2)))
  }

  rng.shuffle(edit tabs)
  trays = tabs.map(tab => (contents(tab), is_trying(tab), tab.is_enabled("Undo")))
  catch_up(start, tabs)
  expect tabs.map(tab => (contents(tab), is_trying(tab), tab.is_enabled("Undo"))) == trays
  for index, tab in tabs {
    tab.reload()
    expect (contents(tab), is_trying(tab)) == (trays[index].0, trays[index].1)
  }

  tabs[0].press_in("Unfinished", "enter")
  expect tabs[0].texts(css(".entry .handful")).sorted()
    == List.filled_by(3, seed => "Handful No. {seed}")
}

// Plays in one tab and opens a link for that handful in another, with neither hearing of the other.
fn race_a_link(keys: Str) -> (BrowserTab, BrowserTab, List<Text>, List<Text>) {
  link = link_to(1)
  own = open_from(Map(), address(1), "own")
  press(own, keys)
  wait(each(0ms, 300ms))
  linked = open_from(Map(), link, "linked")
  (own_tray, sent_tray) = (contents(own), contents(linked))
  catch_up(Map(), each([own, linked], [linked, own]))
  (own, linked, own_tray, sent_tray)
}

test "however a tray is begun while a link for it is loading, the link asks" {
  set_time_limit(5m)
  (own, linked, own_tray, sent_tray) = race_a_link(each(openings))
  expect contents(own) == own_tray and own.is_enabled("Undo") and not own.is_visible(question)
  expect contents(linked) == own_tray and linked.is_visible(question)
  linked.reload()
  linked.press_in("Take the link's tray", "enter")
  pass_on(own, saved(own), saved(linked))
  expect contents(own) == contents(linked) == sent_tray and linked.address() == address(1)
}

test "a hint that's taken meanwhile begins nothing, so the link is laid out" {
  set_time_limit(2m)
  (_, linked, _, sent_tray) = race_a_link("h")
  expect contents(linked) == sent_tray and not linked.is_visible(question)
  expect linked.address() == address(1) and progress_listed(linked) == ["0 of 6"]
}

test "of two moves on one tray at once, the earlier is kept, whichever lands last" {
  set_time_limit(2m)
  (first, second) = (open_from(Map(), address(1), "first"), open_from(Map(), address(1), "second"))
  press(first, "down right g")
  wait(1ms)
  press(second, "down right y")
  catch_up(Map(), each([first, second], [second, first]))
  expect contents(first) == contents(second) == ["B1 noted green"]
}

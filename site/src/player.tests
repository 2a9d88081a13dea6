// Steps and questions for the page tests. They play thimble 1, which is this:
//
//     A1 blue square   2   B1 blue flower   0   C1 red square
//        large, 3             small, 3             large, 4
//           0                    0                    3
//     A2 green flower      B2 yellow square 1   C2 red flower
//        small, 4             large, 2             large, 4
//
// A1 is pinned as large, and C1 and A2 as having four holes.
import test_tabs { BrowserTab, css, open_tab, wait }

pub const blue_square = "large blue square button with three holes"
pub const blue_flower = "small blue flower button with three holes"
pub const red_square = "large red square button with four holes"
pub const green_flower = "small green flower button with four holes"
pub const yellow_square = "large yellow square button with two holes"
pub const red_flower = "large red flower button with four holes"

pub const answer: List<Text> = [
  blue_square,
  blue_flower,
  red_square,
  green_flower,
  yellow_square,
  red_flower,
]

const places: List<Str> = ["A1", "B1", "C1", "A2", "B2", "C2"]

// What the page asks before a link's tray takes the place of the player's.
pub const question = "Replace your tray?"

pub fn open_game() -> BrowserTab { open_tab("/?tray=thimble&handful=1") }

pub fn compartment(place: Str) -> Text {
  css("#compartment-{places.find(place) else panic("there's no {place}")}")
}

// Presses each of these keys in turn, as in "down r ctrl+z".
pub fn type_keys(tab: BrowserTab, keys: Str) {
  for key in keys.words() { tab.press(key) }
}

pub fn put(tab: BrowserTab, button: Str, place: Str) {
  tab.click(button)
  tab.click(compartment(place))
}

// Crosses buttons out for a compartment, or takes their crosses off, and then lets go.
pub fn cross(tab: BrowserTab, buttons: [Text], place: Str) {
  tab.click(compartment(place))
  tab.click("Cross out")
  for button in buttons { tab.click(button) }
  tab.click(compartment(place))
}

// Puts all but the last button where it belongs.
pub fn nearly_solve(tab: BrowserTab) {
  for at, button in answer[..5] { put(tab, button, places[at]) }
}

// Solves any tray, and waits for its lid to close.
pub fn solve_by_hints(tab: BrowserTab) {
  while tab.count(css(".lid")) == 0 { tab.press("h") }
  wait(2s)
}

pub fn described(tab: BrowserTab, place: Str) -> Text {
  tab.attribute(compartment(place), "aria-label") else ""
}

pub fn occupant(tab: BrowserTab, place: Str) -> Text {
  described(tab, place).split_text(", ").list()[1]
}

// The buttons in the tin that aren't dimmed, in the order of the solved tray.
pub fn lit(tab: BrowserTab) -> List<Text> {
  answer.filter(name => tab.count(css(".piece[aria-label='{name}']:not(.dimmed)")) == 1)
}

// The buttons in the tin that are drawn with a cross, in the order of the solved tray.
pub fn crossed(tab: BrowserTab) -> List<Text> {
  answer.filter(name => tab.count(css(".piece[aria-label='{name}'] + .cross")) == 1)
}

// Opens the list of unfinished games, and gives all that it says after each one's name.
pub fn progress_listed(tab: BrowserTab) -> List<Text> {
  tab.click("Unfinished")
  found = tab.texts(css(".entry > :not(b):not(.handful):not(.mark)"))
  tab.press("escape")
  found
}

// Opens the list of unfinished games, and gives each one's name.
pub fn handfuls_listed(tab: BrowserTab) -> List<Text> {
  tab.press_in("Unfinished", "enter")
  found = tab.texts(css(".entry .handful"))
  tab.press("escape")
  found
}

// Whether a trial is on, which the tray and the guide have to agree about.
pub fn is_trying(tab: BrowserTab) -> Bool {
  is_on = tab.texts(css(".tray .ribbon")) == ["Trying an idea"]
  expect tab.is_visible("Keep") == is_on and tab.is_visible("Unpick") == is_on
  expect tab.is_visible("Try an idea") != is_on
  is_on
}

// The compartments whose button is drawn as tacked in. A screen reader has to be told the same.
pub fn tacked_buttons(tab: BrowserTab) -> List<Text> {
  var found = List<Text>()
  for at, place in places {
    is_tacked = tab.count(css("#compartment-{at} .tacking")) == 1
    expect described(tab, place).contains(", tacked in") == is_tacked
    if is_tacked { found.push(place) }
  }

  found
}

// All the buttons, notes and crosses in the tray, such as "B1 noted not red".
pub fn contents(tab: BrowserTab) -> List<Text> {
  var found = List<Text>()
  for at in 0..tab.count(css(".compartment")) {
    parts = tab.name_of(css("#compartment-{at}")).split_text(", ").map(it => "{it}")
    for part in parts[1..] {
      is_given = part == "empty" or part.starts_with("pinned") or part.starts_with("shares")
      if not is_given { found.push("{parts[0]} {part}") }
    }
  }

  found
}

// The address that was last copied, without its site.
pub fn copied_link(tab: BrowserTab) -> Text {
  (_, query) = (tab.copied() else panic("nothing was copied")).cut('?')
  "/?{query else panic("the link names no handful")}"
}

pub fn plate(tab: BrowserTab) -> Text { tab.texts(css(".plate")).join(" ") }

pub fn prompt(tab: BrowserTab) -> Text { tab.texts(css(".prompt")).join(" ") }

pub fn hint_text(tab: BrowserTab) -> Text { tab.texts(css(".hint")).join(" ") }

// All that's in the browser's storage.
pub fn storage_of(tab: BrowserTab) -> Map<Text, Text> {
  Map.of(tab.stored_keys(:local), key => (key, tab.stored(:local, key) else ""))
}

// Changes a tab's storage, as another tab did its own in going from `before` to `after`.
pub fn pass_on(
  tab: BrowserTab,
  before: Map<Text, Text>,
  after: Map<Text, Text>,
  is_heard: Bool = true,
) {
  for key, text in after {
    if before.get(key) != text { tab.store(:local, key, text, is_heard: is_heard) }
  }

  for key, _ in before {
    if not after.has(key) { tab.store(:local, key, none, is_heard: is_heard) }
  }
}

pub fn set_storage(tab: BrowserTab, wanted: Map<Text, Text>, is_heard: Bool = true) {
  pass_on(tab, storage_of(tab), wanted, is_heard: is_heard)
}

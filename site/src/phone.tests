// The page on a phone's screen, mostly with the largest tray.
import json
import test_tabs { BrowserTab, css, open_blank_tab, open_tab, wait }
import ./board { Board, Cross, Note }
import ./boxes { are_apart, encloses }
import ./button { Trait }
import ./onlooker { name_of }
import ./planting { Form, plant }
import ./player { contents, copied_link, is_trying, prompt, type_keys }
import ./setter { Level }
import ./shelf { Deal, Game }

with test_tabs

const small_square = "small blue square button with two holes"
const large_square = "large blue square button with two holes"
const green_flower = "large green flower button with four holes"

fn open_phone(width: Int, level: Level = :heirloom) -> BrowserTab {
  tab = open_blank_tab()
  tab.add_touch_screen()
  tab.set_reduced_motion(true)
  tab.resize(width, 800)
  tab.visit("/?tray={level.name}&handful=1")
  tab
}

// The 14 buttons to cross out for D4, in the order that they lie in the tin.
fn the_rest() -> List<Text> {
  setter.set(:heirloom, 1).puzzle.handful
    .map(name_of)
    .filter(it => it != large_square and it != green_flower)
}

fn expect_room_for_everything(tab: BrowserTab) {
  expect not tab.overflows_horizontally(css("html"))
  expect are_apart(tab.bounding_boxes(css(".count, .cross-count, .plate, .ribbon")))
  expect are_apart(tab.bounding_boxes(css(".cross-count, .making-room .corner")))
  expect are_apart(tab.bounding_boxes(css(".notepad header > *, .chip, .message, .guide button")))

  // tray.tests checks that these spots, which are round, keep clear of one another.
  spots = tab.bounding_boxes(css(".spot"))
  expect tab.bounding_boxes(css(".cross")).all(cross => spots.any(spot => encloses(spot, cross)))
}

fn expect_tacked(tab: BrowserTab) {
  expect is_trying(tab) and prompt(tab).starts_with("Just one button fits D4.")
  expect tab.count(css(".tacking")) == 1 and tab.count(css(".cross.tacked")) == 14
  expect tab.texts(css(".cross-count.tacked")) == ["14"]
}

fn expect_kept(tab: BrowserTab) {
  expect not is_trying(tab) and tab.count(css(".tacked, .tacking")) == 0
  expect tab.name_of(css("#compartment-12"))
    .starts_with("A4, {large_square}, pinned square, crossed out {small_square}, shares")
  expect tab.texts(css(".cross-count")) == ["14"]
}

test "a finger can cross out and try an idea, which shows without scrolling and hides nothing" {
  set_time_limit(3m)
  tab = open_phone(390)
  for target in [css("#compartment-12"), "Cross out", small_square] { tab.tap(target) }
  expect prompt(tab).starts_with("Just one button fits A4.")
  for target in ["Try an idea", large_square, css("#compartment-15"), "Cross out"] {
    tab.tap(target)
  }

  for button in the_rest() { tab.tap(button) }
  expect_tacked(tab)
  expect_room_for_everything(tab)
  expect are_apart(tab.bounding_boxes(css(".cross")))

  // The ribbon is in sight from the top of the page, and from its foot.
  ribbon = tab.bounding_box(css(".ribbon"))
  (top, foot) = (tab.bounding_box(css(".page")).y, tab.bounding_box(css(".idea")))
  expect ribbon.y + ribbon.height - top < 800.0 and foot.y + foot.height - ribbon.y < 780.0

  tab.tap("Keep")
  expect_kept(tab)
}

fn tab_to(tab: BrowserTab, button: Str) {
  for _ in 0..16 {
    if tab.is_focused(button) { break }
    tab.press("tab")
  }

  expect tab.is_focused(button)
}

test "the keys can do the same" {
  set_time_limit(3m)
  tab = open_phone(390)
  type_keys(tab, "down down down down x")
  tab_to(tab, small_square)
  type_keys(tab, "enter t p right right right x")
  for button in the_rest() {
    tab_to(tab, button)
    tab.press("enter")
  }

  expect_tacked(tab)
  tab.press("k")
  expect_kept(tab)
}

test "a compartment has room for both counts of crosses, among its notes and its numbers" {
  set_time_limit(3m)
  tab = open_phone(each(320, 390, 1280))
  type_keys(tab, "down down down right r o s 2 x")
  for index, button in the_rest() {
    if index == 4 { type_keys(tab, "t x") }
    tab.press_in(button, "enter")
  }

  expect tab.texts(css("#compartment-9 .cross-count")) == ["4", "10"]
  expect_room_for_everything(tab)
  compartment = tab.bounding_box(css("#compartment-9"))
  expect tab.bounding_boxes(css("#compartment-9 .note")).all(note => encloses(compartment, note))
}

test "a finger that rests on a button doesn't cross it out" {
  set_time_limit(2m)
  tab = open_phone(390)
  tab.tap(css("#compartment-12"))
  tab.finger_down(large_square, 20.0, 20.0)
  wait(2s)
  tab.finger_move(css("#compartment-0"), 20.0, 20.0)
  tab.finger_up()
  expect tab.name_of(css("#compartment-0")).starts_with("A1, {large_square}")
  expect tab.count(css(".cross-count")) == 0
}

// A saved game with every cross and every "no". test/links.mjs makes them one at a time.
fn fullest_game() -> Text {
  solved = setter.set(:heirloom, 1)
  var board = Board(16)
  for at in 0..16 {
    for button in solved.puzzle.handful { board.cross_out(Cross { at, button }) }
    for trait in Trait.all {
      is_pinned = solved.puzzle.anchored(at, trait.feature) is not none
      if not is_pinned { board.write(Note { at, trait, is_present: false }) }
    }
  }

  json.encode(Game { deal: Deal { level: :heirloom, seed: 1 }, board })
}

test "a finger can copy a link with the fullest tray, which is short enough and loses nothing" {
  set_time_limit(3m)
  tab = open_phone(390)
  plant(tab, each(Form.all), [fullest_game()])
  for target in [css("#compartment-12"), large_square, css("#compartment-0")] { tab.tap(target) }
  tab.tap("Copy link with my tray")
  expect_room_for_everything(tab)
  expect are_apart(tab.bounding_boxes(css(".sharing, .guide, .notepad, .tin, .tray")))

  added = copied_link(tab).strip_prefix("/?tray=heirloom&handful=1") else panic("it's another link")
  expect added.size <= 400

  // Two shapes and a color are pinned, which leaves 182 traits to note.
  arrived = contents(open_tab(copied_link(tab), browser: "friend"))
  expect arrived.size == 1 + 182 + 256 and arrived.has("A4 {large_square}")
  expect arrived == contents(tab)
}

fn message_height(tab: BrowserTab) -> F64 { tab.bounding_box(css(".message")).height.round() }

test "the guide's message keeps its height through a hint, until the player's own move" {
  set_time_limit(2m)
  tab = open_phone(360, level: :thimble)
  expect message_height(tab) == 82.0
  for label in ["Hint", "Explain", "Note it"] { tab.tap(label) }
  words = "Just one button fits A2. Choose it from the tin."
  expect prompt(tab) == words and message_height(tab) == 82.0
  tab.tap("green")
  expect prompt(tab) == words and message_height(tab) == 42.0
}

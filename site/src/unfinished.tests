import json
import test_tabs { BoundingBox, BrowserTab, css, open_tab, role, wait }
import ./board { Board, Note }
import ./boxes { are_apart, encloses }
import ./old_key { OldShelf }
import ./planting { Form, plant }
import ./player {
  answer, blue_square, compartment, handfuls_listed, nearly_solve, occupant, open_game, put,
  red_flower, red_square, set_storage, storage_of, type_keys,
}
import ./save_rules { Save, assemble }
import ./setter { Level }
import ./shelf { Deal, Seed, Shelf }
import ./trial { Position }
import ./words { button_name }

with test_tabs

const nothing_to_list =
  "No loose ends! Any tray that you begin and don't finish will wait for you here."

fn entry(position: Int) -> Text { css("li:nth-child({position}) .entry") }

// What the open list shows, such as "Thimble, Handful No. 1, 1 of 6".
fn entries(tab: BrowserTab) -> List<Text> {
  expect tab.count(role(:dialog)) == 1
  List.filled_by(
    tab.count(css(".entry")),
    index => tab.texts(css("li:nth-child({index + 1}) .entry > *")).join(", "),
  )
}

// Opens the list, reads it and closes it.
fn listed(tab: BrowserTab) -> List<Text> {
  tab.press_in("Unfinished", "enter")
  found = entries(tab)
  expect tab.is_visible(nothing_to_list) == found.is_empty()
  tab.press("escape")
  found
}

fn note_blue_in_a4(tab: BrowserTab) {
  tab.visit("/?tray=heirloom&handful=1")
  tab.click(css("#compartment-12"))
  tab.click("blue")
}

fn has_blue_in_a4(tab: BrowserTab) -> Bool {
  tab.name_of(css("#compartment-12")).starts_with("A4, empty")
    and tab.name_of(css("#compartment-12")).contains("noted blue")
}

test "an empty list says so, closes, and saves nothing" {
  tab = open_tab("/")
  tab.click("Unfinished")
  expect entries(tab) == [] and tab.is_visible(nothing_to_list)
  if each(true, false) { tab.press("escape") } else { tab.click("Close") }
  expect tab.count(role(:dialog)) == 0 and storage_of(tab).size == 0
}

test "the list has the last game played first, and opens one as it was left" {
  set_time_limit(2m)
  tab = open_game()
  put(tab, blue_square, "A1")
  tab.visit("/?tray=thimble&handful=2")
  tab.click("Hint")
  note_blue_in_a4(tab)
  tab.reload()
  saved = storage_of(tab)

  tab.click("Unfinished")
  expect entries(tab)
    == ["Heirloom, Handful No. 1, 0 of 16, On the table", "Thimble, Handful No. 1, 1 of 6"]
  expect tab.attribute(entry(1), "aria-current") == "page"
  tab.click(entry(2))
  expect tab.count(role(:dialog)) == 0 and tab.address() == "/?tray=thimble&handful=1"
  expect occupant(tab, "A1") == blue_square
  expect listed(tab)
    == ["Heirloom, Handful No. 1, 0 of 16", "Thimble, Handful No. 1, 1 of 6, On the table"]

  tab.back()
  expect has_blue_in_a4(tab) and storage_of(tab) == saved
}

test "choosing the game on the table only closes the list, so Back still leaves it" {
  tab = open_tab("/?tray=thimble&handful=2")
  note_blue_in_a4(tab)
  tab.click("Unfinished")
  tab.click(entry(1))
  expect tab.count(role(:dialog)) == 0 and has_blue_in_a4(tab)
  tab.back()
  expect tab.address() == "/?tray=thimble&handful=2"
}

test "a counted hint brings a game to the top" {
  tab = open_game()
  put(tab, blue_square, "A1")
  note_blue_in_a4(tab)
  tab.back()
  tab.click("Hint")
  expect listed(tab)
    == ["Thimble, Handful No. 1, 1 of 6, On the table", "Heirloom, Handful No. 1, 0 of 16"]
}

test "an entry is named as its tray is, today and the day after" {
  tab = open_tab("/")
  type_keys(tab, "h h h")
  placed = tab.count(css(".occupant"))
  expect listed(tab) == ["Thimble, Today's handful, {placed} of 6, On the table"]
  tab.hide()
  wait(24h)
  tab.show()
  expect listed(tab) == ["Thimble, Handful No. 20270301, {placed} of 6, On the table"]
}

test "a full but wrong tray is listed, and a solved or cleared one isn't" {
  set_time_limit(2m)
  tab = open_game()
  tab.resize(1280, 800)
  wait(1s)
  for at, place in ["A1", "B1", "C2", "A2", "B2", "C1"] { put(tab, answer[at], place) }
  full: List<Text> = ["Thimble, Handful No. 1, 6 of 6, On the table"]
  expect listed(tab) == full

  tab.drag(compartment("C1"), compartment("C2"))
  expect tab.count(css(".lid")) == 1 and listed(tab) == []
  tab.click("Undo")
  expect listed(tab) == full
  tab.click("Start over")
  expect listed(tab) == []
  tab.click("Undo")
  expect listed(tab) == full
}

test "an open list follows another tab, and H asks for no hint behind it" {
  first = open_game()
  nearly_solve(first)
  second = open_game()
  saved = storage_of(first)
  first.click("Unfinished")
  expect entries(first) == ["Thimble, Handful No. 1, 5 of 6, On the table"]
  first.press("h")
  expect first.count(css(".hinting")) == 0 and storage_of(first) == saved

  put(second, red_flower, "C2")
  expect entries(first) == [] and first.is_visible(nothing_to_list)
}

test "the list works by the keys alone" {
  tab = open_game()
  put(tab, blue_square, "A1")
  note_blue_in_a4(tab)
  tab.focus("New handful")
  type_keys(tab, "tab enter tab tab")
  expect tab.is_focused(entry(2))
  tab.press("enter")
  expect occupant(tab, "A1") == blue_square and tab.is_focused("Unfinished")
}

// With the last entry gone, nothing has the focus, and the page's own keys might be heard.
test "no key plays the tray behind the list, even when another tab takes the focused entry away" {
  set_time_limit(2m)
  other = open_tab("/?tray=heirloom&handful=1")
  note_blue_in_a4(other)
  tab = open_game()
  put(tab, red_square, "A1")
  tab.click(compartment("A1"))
  tab.click("Unfinished")
  tab.focus(entry(2))
  match each("stays", "goes", "moves up", "all go") {
    "goes" => {
      other.click("Start over")
      expect tab.is_focused(css("dialog ol"))
    }
    "moves up" => other.click("blue")
    "all go" => set_storage(tab, Map())
    else => {}
  }

  saved = storage_of(tab)
  type_keys(tab, "h r backspace ctrl+z right p n t")
  expect storage_of(tab) == saved
  tab.press("escape")
  expect tab.count(role(:dialog)) == 0 and tab.is_visible("Notes for A1")
}

fn solve_thimble(tab: BrowserTab, seed: Int) {
  tab.visit("/?tray=thimble&handful={seed}")
  for at, button in setter.set(:thimble, seed).answer {
    tab.press_in(css("#compartment-{at}"), "enter")
    tab.press_in(button_name(button), "enter")
  }
}

fn saved_shelf(tab: BrowserTab) -> Shelf {
  var saves = List<Save>()
  for key, text in storage_of(tab) {
    if key.starts_with("game/") { saves.push(json.decode<Save>(text)) }
  }

  old_shelf = OldShelf.from_text(tab.stored(:local, "games") else "\{}")
  assemble(old_shelf?.games else panic("the shelf can be read"), saves)
}

// Playing a hundred games on the page takes a minute. This adds them to the saved games, each
// either solved or with one note, and plants them all again in one form.
fn plant_played(tab: BrowserTab, form: Form, level: Level, first: Seed, last: Seed, solves: Bool) {
  var games = saved_shelf(tab)
  for seed in first..=last {
    solved = setter.set(level, seed)
    var board = Board(level.size())
    if solves {
      for at, button in solved.answer { board.place(at, button) }
    } else {
      board.write(Note { at: 0, trait: :blue, is_present: true })
    }

    games.record_move(Deal { level, seed }, solved, Position(Board(level.size())), Position(board))
  }

  set_storage(tab, Map())
  plant(tab, form, games.games.map(game => json.encode(game)))
}

test "an unfinished game outlasts 150 solved ones, of which the latest 100 are kept" {
  set_time_limit(3m)
  tab = open_tab("/")
  note_blue_in_a4(tab)
  plant_played(tab, each(Form.all), :thimble, 1, 148, solves: true)
  for seed in 149..=150 { solve_thimble(tab, seed) }
  expect listed(tab) == ["Heirloom, Handful No. 1, 0 of 16"]
  tab.press_in(css("#level-heirloom"), "enter")
  expect tab.address() == "/?tray=heirloom&handful=1" and has_blue_in_a4(tab)

  games = saved_shelf(tab)
  for seed in 1..=150 {
    expect games.has_won(Deal { level: :thimble, seed }) == (seed > 50)
  }

  for seed in [51, 150] {
    tab.visit("/?tray=thimble&handful={seed}")
    expect tab.count(css(".lid")) == 1
  }

  tab.visit("/?tray=thimble&handful=50")
  expect tab.is_disabled("Start over")
}

test "the 101st unfinished game pushes off the oldest unfinished one, and not a solved one" {
  set_time_limit(3m)
  tab = open_tab("/")
  solve_thimble(tab, 1)
  plant_played(tab, each(Form.all), :pincushion, 1, 100, solves: false)
  tab.visit("/?tray=pincushion&handful=101")
  type_keys(tab, "down l")

  expect handfuls_listed(tab) == List.filled_by(100, it => "Handful No. {101 - it}")
  tab.visit("/?tray=pincushion&handful=1")
  expect tab.is_disabled("Start over")
  tab.visit("/?tray=thimble&handful=1")
  expect tab.count(css(".lid")) == 1
}

test "a list of 100 scrolls on a phone, and nothing in it overlaps or is cut off" {
  set_time_limit(3m)
  width = each(320, 390)
  tab = open_tab("/?tray=workbasket&handful=99999999")
  tab.resize(width, 800)
  plant_played(tab, :old_key, :thimble, 1, 99, solves: false)
  plant_played(tab, :old_key, :workbasket, 99_999_999, 99_999_999, solves: false)
  tab.click("Unfinished")
  wait(1s)

  screen = BoundingBox { x: 0.0, y: 0.0, width: F64(width), height: 800.0 }
  (frame, list) = (tab.bounding_box(role(:dialog)), tab.bounding_box(css("dialog ol")))
  expect encloses(screen, frame) and encloses(frame, list)
  expect not tab.overflows_horizontally(css("dialog ol"))
  expect are_apart(tab.bounding_boxes(css("dialog :is(h2, button, .entry)")))

  // The first entry has the longest name, and the mark.
  parts = tab.bounding_boxes(css("li:first-child .entry > *"))
  first = tab.bounding_box(entry(1))
  expect parts.size == 4 and are_apart(parts) and parts.all(part => encloses(first, part))

  expect not encloses(list, tab.bounding_box(entry(100)))
  tab.scroll_by(css("dialog ol"), 0.0, 20_000.0)
  wait(1s)
  expect encloses(list, tab.bounding_box(entry(100))) and encloses(frame, tab.bounding_box("Close"))
}

test "the masthead has room for Unfinished at every width" {
  set_time_limit(2m)
  tab = open_game()
  for width in [320, 375, 390, 840, 940, 1120, 1280] {
    tab.resize(width, 800)
    expect not tab.overflows_horizontally(css("html"))
    expect are_apart(tab.bounding_boxes(css("h1, nav, .tools > *")))
  }
}

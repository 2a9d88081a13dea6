// Links and saved games hold only a level and a seed, so each seed has to keep its puzzle.
//
// seeds.txt has whole puzzles, as the page first dealt them. If one differs, mend the code, and
// never the file. slow/seeds.stet tries many more.
import test_tabs { BrowserTab, css, open_blank_tab, open_tab, wait }
import ./button { Trait }
import ./player { answer, blue_square, described, occupant, put, red_flower }
import ./puzzle { Puzzle }
import ./setter { Level }
import ./words { button_name }

const recorded: Str = embed "seeds.txt"
const seeds_a_level = 50

table letter(trait: Trait) -> Str {
  :red         => "r"
  :yellow      => "y"
  :green       => "g"
  :blue        => "b"
  :round       => "o"
  :square      => "q"
  :flower      => "f"
  :small       => "s"
  :large       => "l"
  :two_holes   => "2"
  :three_holes => "3"
  :four_holes  => "4"
}

// The columns, the handful in the order that it lies in the tin, the numbers and the pins.
fn spelled(puzzle: Puzzle) -> Text {
  handful = puzzle.handful.map(it => {
    "{letter(it.color)}{letter(it.shape)}{letter(it.size)}{letter(it.holes)}"
  })

  numbers = puzzle.dividers.map(it => "{it.first}-{it.second}:{it.count}")
  pins = puzzle.anchors.map(it => "{it.at}:{letter(it.trait)}")
  "{puzzle.columns} | {handful.join(" ")} | {numbers.join(" ")} | {pins.join(" ")}"
}

test "a seed gives the whole puzzle that it always has" {
  set_time_limit(3m)
  level = each(Level.all)
  lines = recorded.lines().filter(line => line.starts_with("{level.name} "))
  expect lines.size == seeds_a_level

  line = lines[each(0..seeds_a_level)]
  seed = line.words().list()[1].to_int() else panic("a line's second word is its seed")
  expect "{level.name} {seed} | {spelled(setter.set(level, seed).puzzle)}" == line
}

// The page sets its puzzles in JavaScript, and these tests set theirs in native code.
fn expect_dealt(tab: BrowserTab, level: Level, seed: Int) {
  puzzle = setter.set(level, seed).puzzle
  expect recorded.lines().has("{level.name} {seed} | {spelled(puzzle)}")
  expect tab.texts(css(".count")) == puzzle.dividers.map(it => "{it.count}")
  expect tab.count(css(".piece")) == puzzle.size()
  for index, button in puzzle.handful {
    expect tab.name_of(css(".spot:nth-child({index + 1}) .piece")) == button_name(button)
  }

  expect tab.count(css(".anchor")) == puzzle.anchors.size
  for anchor in puzzle.anchors {
    expect tab.count(css("#compartment-{anchor.at} [data-tip='Pinned: {anchor.trait.label}']")) == 1
  }
}

test "a link opens its recorded puzzle" with test_tabs {
  set_time_limit(2m)
  (level, seed) = (each(Level.all), each(0, 99_999_999))
  expect_dealt(open_tab("/?tray={level.name}&handful={seed}"), level, seed)
}

// A test's clock starts on 1 March 2027, just after 09:00 UTC.
test "today's handful is the one whose seed is the date" with test_tabs {
  expect_dealt(open_tab("/"), :thimble, 20270301)
}

const first_save = `{"games":[{"deal":{"level":"thimble","seed":1},"board":{"placed":[`
  + `{"color":"blue","shape":"square","size":"large","holes":"three_holes"},`
  + `null,null,null,null,null],"notes":[{"at":4,"trait":"yellow","is_present":true},`
  + `{"at":4,"trait":"round","is_present":false}]},"hints_taken":2,"is_won":false}]}`

test "a game that the first version saved goes on where it stopped" with test_tabs {
  tab = open_blank_tab()
  tab.store(:local, "games", first_save)
  tab.visit("/")
  expect occupant(tab, "A1") == blue_square
  expect described(tab, "B2").starts_with("B2, empty, noted yellow, noted not round, shares")
  for at, place in ["B1", "C1", "A2", "B2", "C2"] { put(tab, answer[at + 1], place) }
  wait(2s)
  expect tab.texts(css(".tally")) == ["6 buttons, with 2 hints"]
}

const first_save_with_a_trial = `{"games":[{"deal":{"level":"thimble","seed":1},"board":{"placed":[`
  + `{"color":"blue","shape":"square","size":"large","holes":"three_holes"},`
  + `null,null,null,null,null],"notes":[],"crosses":[[4,17]]},"trial":{"start":{"placed":[`
  + `null,null,null,null,null,null],"notes":[],"crosses":[[4,17]]},"first_move":{"guess":[0,64]}},`
  + `"hints_taken":0,"is_won":false}]}`

test "crosses and a trial go on as they were first saved" with test_tabs {
  tab = open_blank_tab()
  tab.store(:local, "games", first_save_with_a_trial)
  tab.visit("/")
  expect described(tab, "A1").starts_with("A1, {blue_square}, tacked in")
  tab.click("Unpick and cross out")
  expect described(tab, "A1").starts_with("A1, empty, pinned large, crossed out {blue_square}, ")
  expect described(tab, "B2").starts_with("B2, empty, crossed out {red_flower}, shares")
}

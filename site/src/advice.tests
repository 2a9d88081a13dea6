import test_tabs { css, open_tab, wait }
import ./player {
  blue_square, compartment, described, hint_text, lit, nearly_solve, occupant, open_game, put,
  red_flower, yellow_square,
}
import ./setter
import ./words { button_name, place_name }

with test_tabs

test "a hint nudges, then explains, and then makes its one note" {
  tab = open_game()
  tab.click("Hint")
  expect hint_text(tab) == "Think about the size of A2, and the 0 between A1 and A2."
  expect tab.texts(css(".count.hinted")) == ["0"]
  expect tab.count(css("#compartment-0.hinted, #compartment-3.hinted"))
    == tab.count(css(".compartment.hinted"))
    == 2
  tab.click("Explain")
  expect hint_text(tab)
    == "The 0 means that A1 and A2 share nothing. A1 is large. So A2 isn't large."
  tab.click("Note it")
  expect described(tab, "A2").contains("noted not large") and tab.count(css(".note")) == 1
  expect hint_text(tab) == ""
}

test "a hint goes when the player makes a move of their own" {
  tab = open_game()
  tab.click("Hint")
  tab.click("Explain")
  tab.click("small")
  expect hint_text(tab) == ""
  tab.click("Hint")
  expect tab.count(css(".tag")) == 0
  tab.click("Explain")
  expect hint_text(tab).ends_with("So A2 takes the small green flower button with four holes.")
  expect tab.texts(css(".tag")) == ["A2"] and lit(tab).size == 1
}

test "a hint finds a wrong button and a wrong note, even if they break no clue yet" {
  tab = open_game()
  put(tab, yellow_square, "A1")
  tab.click(compartment("B2"))
  tab.click("blue")
  tab.click("Hint")
  expect hint_text(tab) == "Something in A1 isn't right."
  tab.click("Explain")
  tab.click("Put it back")
  expect occupant(tab, "A1") == "empty"
  tab.click("Hint")
  tab.click("Explain")
  expect hint_text(tab) == "Your note “blue” in B2 is mistaken."
  tab.click("Rub it out")
  expect tab.count(css(".note")) == 0
}

test "hints alone finish the tray" {
  tab = open_game()
  for _ in 0..60 {
    if tab.count(css(".lid")) == 0 { tab.click(css(".actions .primary")) }
  }

  expect occupant(tab, "A1") == blue_square and tab.is_disabled("Hint")
}

test "a hint that's hidden and asked for again counts once" {
  tab = open_game()
  nearly_solve(tab)
  tab.click("Hint")
  tab.click("Hide hint")
  expect hint_text(tab) == ""
  tab.click("Hint")
  tab.click(red_flower)
  wait(2s)
  expect tab.texts(css(".tally")) == ["6 buttons, with 1 hint"]
}

test "a hint counts again after a reload, and the count outlasts Start over" {
  set_time_limit(2m)
  tab = open_game()
  tab.click("Hint")
  tab.reload()
  tab.click("Hint")
  tab.press("escape")
  put(tab, blue_square, "A1")
  tab.click("Start over")
  nearly_solve(tab)
  put(tab, red_flower, "C2")
  expect tab.texts(css(".tally")) == ["6 buttons, with 2 hints"]
}

// reasons.tests checks the words and the tags themselves.
test "the page shows each hint's own words, and tags and lights just the buttons that it names" {
  set_time_limit(3m)
  tab = open_tab("/?tray=workbasket&handful=3")
  solved = setter.set(:workbasket, 3)
  puzzle = solved.puzzle
  var board = Board(puzzle.size()), has_paired = false
  while next_hint(solved, board) is some(next) {
    tab.press("h")
    expect hint_text(tab) == explaining.nudge(puzzle, next) and tab.count(css(".tag")) == 0
    tab.press("h")
    expect hint_text(tab) == explaining.explain(puzzle, board, next)

    named = explaining.tags(puzzle, board, next)
    expect tab.count(css(".tag")) == named.size
    for tag in named {
      lit_piece = ".piece[aria-label='{button_name(tag.button)}']:not(.dimmed)"
      expect tab.count(css("{lit_piece} + .tags .tag", text: place_name(puzzle, tag.at))) == 1
    }

    if not named.is_empty() {
      expect tab.count(css(".piece:not(.dimmed)")) == Set.of(named.map(it => it.button)).size
    }

    if named.any(it => it.at != next.at()) { has_paired = true }
    tab.press("h")
    next.apply(edit board)
  }

  expect has_paired and tab.count(css(".lid")) == 1
}

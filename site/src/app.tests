import test_tabs { css, wait }
import ./player {
  blue_flower, blue_square, compartment, described, green_flower, lit, nearly_solve, occupant,
  open_game, prompt, put, red_flower, red_square, yellow_square,
}

with test_tabs

test "the tray shows its numbers and anchors, and the tin its handful" {
  tab = open_game()
  expect tab.texts(css(".count")) == ["2", "0", "0", "0", "3", "1"]
  expect tab.count(css(".anchor")) == 3
  expect tab.attribute(css("#compartment-0 .anchor"), "data-tip") == "Pinned: large"
  expect described(tab, "A1") == "A1, empty, pinned large, shares 2 with B1, shares 0 with A2"
  expect lit(tab).size == 6
}

test "each button is drawn with its own color, size and holes" {
  tab = open_game()
  expect tab.count(css("[aria-label='{blue_flower}'] .color-blue.size-small .hole")) == 3
  expect tab.count(css("[aria-label='{yellow_square}'] .color-yellow.size-large .hole")) == 2
  expect tab.count(css("[aria-label='{red_flower}'] .color-red.size-large .hole")) == 4

  edges = [red_flower, blue_flower, red_square].map(
    it => tab.attribute(css("[aria-label='{it}'] .body"), "d")
  )
  expect edges[0] == edges[1] and edges[0] != edges[2]
}

test "a button and a compartment can be chosen in either order" {
  tab = open_game()
  put(tab, blue_square, "A1")
  tab.click(compartment("B1"))
  tab.click(blue_flower)
  expect occupant(tab, "A1") == blue_square and occupant(tab, "B1") == blue_flower
  expect lit(tab) == [red_square, green_flower, yellow_square, red_flower]
}

test "a button returns to the tin when it's replaced or put back" {
  tab = open_game()
  put(tab, blue_square, "B2")
  put(tab, red_square, "B2")
  expect lit(tab).has(blue_square) and not lit(tab).has(red_square)
  tab.click(compartment("B2"))
  expect prompt(tab) == "B2 holds the {red_square}."
  tab.click("Put back")
  expect occupant(tab, "B2") == "empty" and lit(tab).size == 6
}

test "the spill dims by a compartment's pins and placed neighbors, until it's chosen again" {
  tab = open_game()
  tab.click(compartment("A2"))
  expect lit(tab) == [red_square, green_flower, red_flower]
  expect prompt(tab) == "3 buttons fit A2. Choose one, or note a feature."
  tab.click(compartment("A2"))
  expect lit(tab).size == 6

  put(tab, blue_square, "A1")
  tab.click(compartment("A2"))
  expect lit(tab) == [green_flower]
  expect prompt(tab) == "Just one button fits A2. Choose it from the tin."
}

test "a button that's picked up lights the compartments that it fits" {
  tab = open_game()
  put(tab, red_flower, "C2")
  tab.click(blue_flower)
  expect prompt(tab) == "The {blue_flower} fits 2 compartments."
  expect tab.count(css(".welcoming")) == 2
  expect tab.count(css("#compartment-1.welcoming, #compartment-4.welcoming")) == 2
}

test "a number says whether it's met, and what its buttons really share" {
  tab = open_game()
  put(tab, red_square, "C1")
  expect tab.attribute(css(".count-open", text: "3"), "data-tip")
    == "C1 and C2 must share exactly 3 features."
  put(tab, red_flower, "C2")
  expect tab.count(css(".clashing")) == 0
  expect tab.attribute(css(".count-met"), "data-tip") == "C1 and C2 share color, size and holes."
  expect tab.count(css(".complaint")) == 0

  put(tab, green_flower, "C2")
  expect tab.texts(css(".count-broken")) == ["3"] and tab.count(css(".count-met")) == 0
  expect tab.texts(css(".complaint"))
    == ["C1 and C2 must share exactly 3 features, but they share holes."]
}

test "a button that goes against a pin is pointed out, with a count of the other breaches" {
  tab = open_game()
  put(tab, blue_flower, "A1")
  expect tab.texts(css(".complaint")) == ["A1 needs a button that is large."]
  expect tab.count(css("#compartment-0 .anchor.clashing")) == 1
  put(tab, green_flower, "A2")
  expect tab.texts(css(".complaint")) == ["A1 needs a button that is large. (1 more to mend)"]
}

test "the last button sews up the tray" {
  tab = open_game()
  nearly_solve(tab)
  expect not tab.is_visible("All sewn up") and tab.count(css(".thread")) == 0
  put(tab, red_flower, "C2")
  wait(2s)
  expect tab.is_visible("All sewn up") and tab.count(css(".thread")) == 6
  expect tab.count(css(".count-met")) == 6 and tab.is_disabled(compartment("A1"))
}

test "a tray that's full but wrong isn't won" {
  tab = open_game()
  for (button, place) in [
    (blue_square, "A1"),
    (blue_flower, "B1"),
    (red_flower, "C1"),
    (green_flower, "A2"),
    (yellow_square, "B2"),
    (red_square, "C2"),
  ] {
    put(tab, button, place)
  }

  expect tab.count(css(".lid")) == 0 and tab.texts(css(".count-broken")) == ["0", "1"]
}

test "random play never breaks the page, or loses a button" {
  set_time_limit(3m)
  tab = open_game()
  for _ in 0..3 {
    tab.run_random_steps(25)
    expect tab.count(css(".piece")) + tab.count(css(".occupant")) == tab.count(css(".compartment"))
  }
}

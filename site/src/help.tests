import test_tabs { css }
import ./player {
  blue_square, compartment, green_flower, lit, open_game, put, red_flower, red_square,
}

with test_tabs

test "the example's number is the count of what it says is the same" {
  tab = open_game()
  tab.click("How to play")
  expect tab.texts(css(".pair b")) == ["2"]
  expect tab.texts(css(".shared")) == ["✓ Same color", "✓ Same holes"]
}

test "the game's keys do nothing while the help is open" {
  tab = open_game()
  tab.click("How to play")
  tab.press("h")
  tab.press("escape")
  expect not tab.is_visible("Got it") and tab.is_visible("Hint")
}

test "dimming can leave the numbers to the player, and that's remembered" {
  tab = open_game()
  put(tab, blue_square, "A1")
  tab.click("How to play")
  tab.click("Also dim buttons that would break a number")
  tab.click("Got it")
  tab.reload()
  tab.click(compartment("A2"))
  expect lit(tab) == [red_square, green_flower, red_flower]
}

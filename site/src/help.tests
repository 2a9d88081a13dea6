import test_tabs { css }
import ./player {
  blue_square, compartment, green_flower, lit, open_game, put, red_flower, red_square,
}

with test_tabs

test "the example's number is the count of what it says is the same" {
  tab = open_game()
  tab.click("How to play")
  expect tab.texts(css(".pair b")) == ["2"]
  expect tab.texts(css(".shared")) == ["✓ Same color", "✓ Same holes"]
}

test "the game's keys do nothing while the help is open" {
  tab = open_game()
  tab.click("How to play")
  tab.press("h")
  tab.press("escape")
  expect not tab.is_visible("Got it") and tab.is_visible("Hint")
}

test "dimming can leave the numbers to the player, and that's remembered" {
  tab = open_game()
  put(tab, blue_square, "A1")
  tab.click("How to play")
  tab.click("Also dim buttons that would break a number")
  tab.click("Got it")
  tab.reload()
  tab.click(compartment("A2"))
  expect lit(tab) == [red_square, green_flower, red_flower]
}

test "the help explains crosses and trials, and lists their keys" {
  tab = open_game()
  for label in ["How to play", "Keys"] { tab.click(label) }
  topics = tab.texts(css("li strong"))
  expect topics.has("Cross out a button") and topics.has("Try an idea")
  for command in ["Cross out buttons, or stop", "Try an idea", "Unpick and cross out"] {
    expect tab.has_text(css("dl.shortcuts"), command)
  }
}

test "the help explains the link with a tray, and lists its key" {
  tab = open_game()
  for label in ["How to play", "Keys"] { tab.click(label) }
  expect tab.texts(css("li strong")).has("Copy link with my tray")
  expect tab.has_text(css("dl.shortcuts"), "Copy link with my tray")
}

import test_tabs { css }
import ./player {
  blue_square, compartment, green_flower, hint_text, lit, occupant, open_game, prompt, put,
  red_flower, red_square,
}

with test_tabs

test "the example's number is the count of what it says is the same" {
  tab = open_game()
  tab.click("How to play")
  expect tab.texts(css(".pair b")) == ["2"]
  expect tab.texts(css(".shared")) == ["✓ Same color", "✓ Same holes"]
}

test "the game's keys do nothing while the help is open" {
  tab = open_game()
  tab.click("How to play")
  tab.press("h")
  tab.press("escape")
  expect not tab.is_visible("Got it") and tab.is_visible("Hint")
}

test "dimming can leave the numbers to the player, and that's remembered" {
  tab = open_game()
  put(tab, blue_square, "A1")
  tab.click("How to play")
  tab.click("Also dim buttons that would break a number")
  tab.click("Got it")
  tab.reload()
  tab.click(compartment("A2"))
  expect lit(tab) == [red_square, green_flower, red_flower]
}

test "P goes by the dimming switch, and a hint by the numbers whatever it says" {
  set_time_limit(2m)
  tab = open_game()
  put(tab, blue_square, "A1")
  for label in ["How to play", "Also dim buttons that would break a number", "Got it"] {
    tab.click(label)
  }

  tab.click(compartment("A2"))
  tab.press("p")
  expect occupant(tab, "A2") == "empty"
  expect prompt(tab) == "3 buttons fit A2. Choose one, or note a feature."
  for label in ["Hint", "Explain"] { tab.click(label) }
  expect hint_text(tab)
    == "Going by what's pinned and the 0 with A1, just one button fits A2. So A2 takes the {green_flower}."
  expect lit(tab) == [green_flower]
}

test "the help explains crosses and trials, and lists their keys" {
  tab = open_game()
  for label in ["How to play", "Keys"] { tab.click(label) }
  topics = tab.texts(css("li strong"))
  expect topics.has("Cross out a button") and topics.has("Try an idea")
  for command in ["Cross out buttons, or stop", "Try an idea", "Unpick and cross out"] {
    expect tab.has_text(css("dl.shortcuts"), command)
  }
}

test "the help explains the link with a tray, and lists its key" {
  tab = open_game()
  for label in ["How to play", "Keys"] { tab.click(label) }
  expect tab.texts(css("li strong")).has("Copy link with my tray")
  expect tab.has_text(css("dl.shortcuts"), "Copy link with my tray")
}

import test_tabs { BrowserTab, css, open_blank_tab }
import ./player {
  answer, blue_square, compartment, nearly_solve, occupant, open_game, prompt, put, red_flower,
}

with test_tabs

test "a button that's in hand is let go when Redo places it" {
  tab = open_game()
  put(tab, blue_square, "A1")
  tab.click("Undo")
  tab.click(blue_square)
  tab.click("Redo")
  expect prompt(tab).starts_with("Each number counts")
}

test "a tray that's solved in another tab can't be spoiled by a key in this one" {
  tab = open_game()
  nearly_solve(tab)
  tab.click(compartment("A1"))
  put(open_game(), red_flower, "C2")
  tab.press("backspace")
  expect tab.count(css(".lid")) == 1 and tab.is_disabled("red")
}

test "a button that's in hand is let go when another tab places it" {
  tab = open_game()
  tab.click(blue_square)
  put(open_game(), blue_square, "A1")
  tab.click(compartment("C2"))
  expect occupant(tab, "A1") == blue_square and tab.is_visible("Notes for C2")
}

// Things that can let go of what's chosen, each of which is then taken back.
type Detour = undo | fill_elsewhere | solve_elsewhere | another_handful | drag | trial_in_a_drag

fn set_off(tab: BrowserTab, other: BrowserTab, detour: Detour) {
  match detour {
    :undo => tab.press("ctrl+z")
    :fill_elsewhere => put(other, blue_square, "A1")
    :solve_elsewhere => {
      for at, button in answer {
        other.press_in(css("#compartment-{at}"), "enter")
        other.press_in(button, "enter")
      }
    }
    :another_handful => tab.click("New handful")
    :drag | :trial_in_a_drag => {
      tab.point_at(red_flower, 60.0, 60.0)
      tab.pointer_down()
      tab.point_at(css("h1"), 9.0, 9.0)
      if detour == :trial_in_a_drag { tab.press("t") }
    }
  }
}

fn come_back(tab: BrowserTab, other: BrowserTab, detour: Detour) {
  match detour {
    :undo => tab.press("ctrl+shift+z")
    :fill_elsewhere | :solve_elsewhere => other.click("Start over")
    :another_handful => tab.back()
    :drag | :trial_in_a_drag => tab.pointer_up()
  }
}

// Leaves A1 empty, with the blue square's place there for Undo to bring back.
fn open_with_a_past() -> BrowserTab {
  tab = open_blank_tab()
  tab.set_reduced_motion(true)
  tab.visit("/?tray=thimble&handful=1")
  put(tab, blue_square, "A1")
  for target in [compartment("A1"), "Put back"] { tab.click(target) }
  tab
}

fn is_on(tab: BrowserTab, label: Str) -> Bool {
  tab.is_visible(label) and tab.attribute(label, "aria-pressed") == "true"
}

test "however Cross out goes off, it doesn't come back on by itself" {
  set_time_limit(3m)
  (tab, other, detour) = (open_with_a_past(), open_game(), each(Detour.all))
  tab.click("Cross out")
  expect is_on(tab, "Cross out")
  set_off(tab, other, detour)
  has_stayed_on = is_on(tab, "Cross out")
  come_back(tab, other, detour)
  expect is_on(tab, "Cross out") == has_stayed_on

  // A click that wobbles is a drag, and still has to cross its button out.
  expect has_stayed_on == (detour == :drag)
}

test "a button that was placed from your hand isn't in hand again when it's back in the tin" {
  set_time_limit(3m)
  (tab, other) = (open_with_a_past(), open_game())
  detour = each(Detour.undo, Detour.fill_elsewhere, Detour.solve_elsewhere)
  for target in [compartment("A1"), blue_square] { tab.click(target) }
  expect is_on(tab, blue_square)
  set_off(tab, other, detour)
  come_back(tab, other, detour)
  tab.click(compartment("C2"))
  expect occupant(tab, "C2") == "empty" and tab.is_visible("Notes for C2")
}

test "a chosen compartment or a button in hand waits for its handful, unless another is chosen" {
  set_time_limit(2m)
  tab = open_game()
  chosen = each(compartment("B2"), "{blue_square}")
  tab.press_in(chosen, "enter")
  tab.press_in("New handful", "enter")
  expect tab.count(css("main [aria-pressed='true']")) == 0
  chooses_another = each(false, true)
  if chooses_another { tab.press("down") }
  tab.back()
  expect is_on(tab, chosen) != chooses_another
}

test "a chosen compartment waits while the tray is solved" {
  set_time_limit(2m)
  tab = open_game()
  nearly_solve(tab)
  put(tab, red_flower, "C2")
  for target in ["Undo", compartment("C2"), "Cross out", "Redo"] { tab.click(target) }
  expect tab.is_visible("Notes")
  tab.click("Undo")
  expect tab.is_visible("Notes for C2") and not is_on(tab, "Cross out")
}

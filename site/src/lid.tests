import test_tabs { css, wait }
import ./player { nearly_solve, open_game, put, red_flower }

with test_tabs

test "the lid counts no hints for a tray solved alone, and leads on to more" {
  tab = open_game()
  nearly_solve(tab)
  put(tab, red_flower, "C2")
  wait(2s)
  expect tab.texts(css(".tally")) == ["6 buttons, without a hint"]

  wants_larger = each(true, false)
  tab.click(if wants_larger { "Try the Pincushion" } else { "Another handful" })
  expect tab.count(css(".piece")) == if wants_larger { 9 } else { 6 }
  expect tab.count(css(".lid")) == 0
}

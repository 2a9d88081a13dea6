import test_tabs { BrowserTab, css, open_tab, wait }
import ./player {
  blue_square, nearly_solve, occupant, open_game, plate, prompt, put, red_flower, solve_by_hints,
  type_keys, yellow_square,
}

with test_tabs

test "a first visit, or an address that makes no sense, opens today's smallest tray" {
  tab = open_tab(each("/", "/?tray=vat&handful=3", "/?tray=heirloom&handful=-1", "/?tray=heirloom"))
  expect plate(tab) == "Today's handful" and tab.count(css(".compartment")) == 6
}

test "each level has the tray that its link describes" {
  tab = open_game()
  for (level, size, numbers) in [
    ("pincushion", 9, 10), ("workbasket", 12, 14), ("heirloom", 16, 20),
  ] {
    tab.click(css("#level-{level}"))
    expect tab.has_text(css("nav [aria-current]"), "{size} buttons")
    expect (tab.count(css(".compartment")), tab.count(css(".piece"))) == (size, size)
    expect tab.count(css(".count")) == numbers
  }
}

test "a new handful starts clean, and Back returns to the old one" {
  tab = open_game()
  put(tab, blue_square, "A1")
  tab.click(yellow_square)
  tab.click("New handful")
  expect plate(tab) != "Handful No. 1" and tab.count(css(".piece")) == 6
  expect prompt(tab).starts_with("Each number counts")
  tab.back()
  expect occupant(tab, "A1") == blue_square
}

test "a compartment that was chosen in a large tray isn't chosen in a small one" {
  tab = open_tab("/?tray=heirloom&handful=1")
  tab.click(css("#compartment-15"))
  tab.click("Hint")
  tab.click(css("#level-thimble"))
  expect tab.is_disabled("red") and tab.count(css(".hinted")) == 0
}

test "only today's handful earns its level a tick, which goes the next day" {
  set_time_limit(2m)
  tab = open_game()
  nearly_solve(tab)
  put(tab, red_flower, "C2")
  expect tab.count(css(".done")) == 0
  tab.click("Today")
  solve_by_hints(tab)
  expect tab.count(css("#level-thimble .done")) == tab.count(css(".done")) == 1
  tab.hide()
  wait(24h)
  tab.show()
  expect tab.count(css(".done")) == 0 and plate(tab).starts_with("Handful No. ")
}

test "a copied link opens the same handful for a friend, without the moves" {
  tab = open_game()
  put(tab, blue_square, "A1")
  tab.visit("/")
  tab.click("Copy link")
  (_, query) = (tab.copied() else "").cut('?')
  friend = open_tab("/?{query else ""}", browser: "friend")
  expect plate(friend) == "Handful No. 1" and friend.is_visible(blue_square)
}

test "Back returns to a game that was opened by the bare address, even after a reload" {
  tab = open_game()
  put(tab, blue_square, "A1")
  tab.visit("/")
  tab.click("New handful")
  type_keys(tab, "h h h")
  tab.reload()
  tab.back()
  expect plate(tab) == "Handful No. 1" and occupant(tab, "A1") == blue_square
}

fn spill(tab: BrowserTab) -> List<Text> {
  List.filled_by(
    tab.count(css(".piece")),
    index => tab.name_of(css(".spot:nth-child({index + 1}) .piece")),
  )
}

test "however the page is opened, its address gives a friend the same handful the next day" {
  set_time_limit(2m)
  tab = open_tab("/?tray=pincushion&handful=4")
  has_begun = each(false, true)
  if has_begun { type_keys(tab, "down r o s 2") }
  tab.visit(each("/", "/?from=a-friend", "/?tray=vat&handful=3", "/?tray=heirloom", "/#top"))
  expect spill(tab).size == if has_begun { 9 } else { 6 }
  wait(24h)
  expect spill(open_tab(tab.address(), browser: "friend")) == spill(tab)
}

import test_tabs { BrowserTab, css, open_tab, wait }
import ./player {
  blue_square, compartment, described, nearly_solve, occupant, open_game, prompt, put, red_flower,
  set_storage, solve_by_hints, storage_of, type_keys, yellow_square,
}

with test_tabs

fn plate(tab: BrowserTab) -> Text { tab.texts(css(".plate")).join(" ") }

test "a first visit, or an address that makes no sense, opens today's smallest tray" {
  tab = open_tab(each("/", "/?tray=vat&handful=3", "/?tray=heirloom&handful=-1", "/?tray=heirloom"))
  expect plate(tab) == "Today's handful" and tab.count(css(".compartment")) == 6
}

test "each level has the tray that its link describes" {
  tab = open_game()
  for (level, size, numbers) in [
    ("pincushion", 9, 10), ("workbasket", 12, 14), ("heirloom", 16, 20),
  ] {
    tab.click(css("#level-{level}"))
    expect tab.has_text(css("nav [aria-current]"), "{size} buttons")
    expect (tab.count(css(".compartment")), tab.count(css(".piece"))) == (size, size)
    expect tab.count(css(".count")) == numbers
  }
}

test "buttons and notes outlast a reload, and a visit to the bare address" {
  set_time_limit(2m)
  tab = open_game()
  put(tab, blue_square, "A1")
  tab.click(compartment("B2"))
  tab.click("yellow")
  if each(true, false) { tab.reload() } else { tab.visit("/") }
  expect plate(tab) == "Handful No. 1" and occupant(tab, "A1") == blue_square
  expect described(tab, "B2").contains("noted yellow")
}

test "a new handful starts clean, and Back returns to the old one" {
  tab = open_game()
  put(tab, blue_square, "A1")
  tab.click(yellow_square)
  tab.click("New handful")
  expect plate(tab) != "Handful No. 1" and tab.count(css(".piece")) == 6
  expect prompt(tab).starts_with("Each number counts")
  tab.back()
  expect occupant(tab, "A1") == blue_square
}

test "a compartment that was chosen in a large tray isn't chosen in a small one" {
  tab = open_tab("/?tray=heirloom&handful=1")
  tab.click(css("#compartment-15"))
  tab.click("Hint")
  tab.click(css("#level-thimble"))
  expect tab.is_disabled("red") and tab.count(css(".hinted")) == 0
}

test "only today's handful earns its level a tick, which goes the next day" {
  set_time_limit(2m)
  tab = open_game()
  nearly_solve(tab)
  put(tab, red_flower, "C2")
  expect tab.count(css(".done")) == 0
  tab.click("Today")
  solve_by_hints(tab)
  expect tab.count(css("#level-thimble .done")) == tab.count(css(".done")) == 1
  tab.hide()
  wait(24h)
  tab.show()
  expect tab.count(css(".done")) == 0 and plate(tab).starts_with("Handful No. ")
}

test "two tabs on one handful keep each other's moves" {
  first = open_game()
  second = open_game()
  put(first, blue_square, "A1")
  put(second, yellow_square, "B2")
  expect occupant(first, "B2") == yellow_square and occupant(second, "A1") == blue_square
}

test "the game goes on when nothing can be saved, or what's saved is damaged" {
  tab = open_game()
  if each(true, false) {
    tab.set_storage_full(true)
  } else {
    tab.store(:local, "games", "\{nonsense")
  }

  put(tab, blue_square, "A1")
  put(tab, yellow_square, "B2")
  expect occupant(tab, "A1") == blue_square and occupant(tab, "B2") == yellow_square
}

test "a copied link opens the same handful for a friend, without the moves" {
  tab = open_game()
  put(tab, blue_square, "A1")
  tab.visit("/")
  tab.click("Copy link")
  (_, query) = (tab.copied() else "").cut('?')
  friend = open_tab("/?{query else ""}", browser: "friend")
  expect plate(friend) == "Handful No. 1" and friend.is_visible(blue_square)
}

test "a key that changes nothing doesn't push an unfinished game aside" {
  tab = open_game()
  put(tab, blue_square, "A1")
  tab.click("New handful")
  tab.press("down")
  tab.press("backspace")
  tab.visit("/")
  expect plate(tab) == "Handful No. 1"
}

test "a tab that hasn't heard of another's moves doesn't wipe them out with a hint" {
  other = open_tab("/?tray=thimble&handful=1", browser: "other")
  nearly_solve(other)
  tab = open_game()
  set_storage(tab, storage_of(other), is_heard: false)
  tab.press("h")
  tab.reload()
  expect tab.count(css(".occupant")) == 5
}

test "nothing that's done in a tab that's behind loses a newer note, or counts an unseen hint" {
  set_time_limit(2m)
  tab = open_game()

  // This leaves B2 filled and chosen, with something to undo and something to redo.
  for target in [yellow_square, compartment("B2"), compartment("B2")] {
    tab.press_in(target, "enter")
  }

  type_keys(tab, "f ctrl+z")

  other = open_tab("/?tray=thimble&handful=1", browser: "other")
  set_storage(other, storage_of(tab))
  other.press_in(compartment("C2"), "enter")
  other.press("r")
  newer = storage_of(other)
  set_storage(tab, newer, is_heard: false)

  tab.press_in(
    each(blue_square, "green", "Put back", "Undo", "Redo", "Start over", "Hint"),
    "enter",
  )
  expect storage_of(tab) == newer
  expect described(tab, "C2").contains("noted red")
}

test "a saved game that can't be read doesn't take the others with it" {
  tab = open_game()
  stranger = `{"deal":{"level":"trunk","seed":1},"board":{"placed":[],"notes":[]}}`
  tab.store(:local, "games", `{"games":[` + stranger + "," + saved_game(1) + "]}")
  tab.reload()
  expect described(tab, "B2").contains("noted yellow")

  // The next save drops it, but not without a copy.
  put(tab, blue_square, "A1")
  expect (tab.stored(:local, "games.replaced") else "").contains(stranger)
}

fn saved_game(seed: Int) -> Text {
  `{"deal":{"level":"thimble","seed":`
    + "{seed}"
    + `},"board":{"placed":[null,null,null,null,null,`
    + `null],"notes":[{"at":4,"trait":"yellow","is_present":true}]},"hints_taken":0,"is_won":false}`
}

test "whichever game is damaged, and however, the others are loaded and outlast a save" {
  set_time_limit(5m)
  damages: List<(Text, Text)> = [
    ("thimble", "trunk"),
    (`"seed":`, `"seed":-`),
    (`"board"`, `"tray"`),
    ("[null", `[{"color":"round","shape":"round","size":"small","holes":"two_holes"}`),
    (`"at":4`, `"at":6`),
    ("true}", `true},{"at":4,"trait":"yellow","is_present":false}`),
    (`"hints_taken":0`, `"hints_taken":"some"`),
  ]

  tab = open_game()
  (broken, has_own_keys) = (each(0..3), each(false, true))
  for (right, wrong) in damages {
    games = List.filled_by(3, index => {
      if index == broken { saved_game(9).replace(right, wrong) } else { saved_game(index + 2) }
    })

    var saves = Map<Text, Text>()
    if has_own_keys {
      for index, game in games {
        saves["game/{index}"] =
          `{"id":"` + "{index}" + `","turn":1,"time":1,"link_time":0,"game":` + game + "}"
      }
    } else {
      saves["games"] = `{"games":[` + games.join(",") + "]}"
    }

    set_storage(tab, saves)
    tab.reload()
    tab.press("h")
    expect storage_of(tab).size == saves.size + 1
    tab.reload()
    tab.press_in("Unfinished", "enter")
    expect tab.texts(css(".entry .handful")).sorted()
      == [0, 1, 2].filter(it => it != broken).map(it => "Handful No. {it + 2}")
  }
}

test "Back returns to a game that was opened by the bare address, even after a reload" {
  tab = open_game()
  put(tab, blue_square, "A1")
  tab.visit("/")
  tab.click("New handful")
  type_keys(tab, "h h h")
  tab.reload()
  tab.back()
  expect plate(tab) == "Handful No. 1" and occupant(tab, "A1") == blue_square
}

fn spill(tab: BrowserTab) -> List<Text> {
  List.filled_by(
    tab.count(css(".piece")),
    index => tab.name_of(css(".spot:nth-child({index + 1}) .piece")),
  )
}

test "however the page is opened, its address gives a friend the same handful the next day" {
  set_time_limit(2m)
  tab = open_tab("/?tray=pincushion&handful=4")
  has_begun = each(false, true)
  if has_begun { type_keys(tab, "down r o s 2") }
  tab.visit(each("/", "/?from=a-friend", "/?tray=vat&handful=3", "/?tray=heirloom", "/#top"))
  expect spill(tab).size == if has_begun { 9 } else { 6 }
  wait(24h)
  expect spill(open_tab(tab.address(), browser: "friend")) == spill(tab)
}

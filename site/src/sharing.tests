import test_tabs { BrowserTab, css, open_blank_tab, open_tab }
import ./boxes { are_apart }
import ./player {
  answer, blue_flower, blue_square, compartment, contents, copied_link, cross, green_flower,
  is_trying, lit, nearly_solve, occupant, open_game, progress_listed, prompt, put, question,
  red_flower, red_square, set_storage, storage_of, type_keys, yellow_square,
}

with test_tabs

const ordinary = "/?tray=thimble&handful=1"

// The blue square in A1, "not red" in B1, and the red flower crossed out for B2. Links like this
// have been sent, so never rewrite it to make a test pass.
const three_things = "{ordinary}&with=00400000000200000000000000000000800000000000000000ce251aef"

const unreadable = "The tray in this link couldn't be read. The link may have been cut short."

const the_three_things: List<Text> = [
  "A1 {blue_square}",
  "B1 noted not red",
  "B2 crossed out {red_flower}",
]

test "a link lays out its tray with no further press, lists it, and leaves the ordinary address" {
  set_time_limit(2m)
  tab = open_tab(three_things)
  expect contents(tab) == the_three_things and tab.address() == ordinary
  expect tab.count(css("dialog, .toast")) == 0
  tab.click(compartment("B1"))
  expect lit(tab) == [blue_flower, yellow_square]
  tab.click(compartment("B2"))
  expect prompt(tab).starts_with("4 buttons fit B2.")
  expect progress_listed(tab) == ["1 of 6"]
}

test "what's played from a link outlasts a reload, and going away and back" {
  set_time_limit(2m)
  tab = open_tab(three_things)
  put(tab, blue_flower, "B1")
  if each(true, false) {
    tab.reload()
  } else {
    tab.click("New handful")
    tab.back()
  }

  expect contents(tab).sorted() == (the_three_things + ["B1 {blue_flower}"]).sorted()
  expect progress_listed(tab) == ["2 of 6"]
}

test "a link opens even when nothing can be saved" {
  set_time_limit(2m)
  tab = open_tab("/")
  tab.set_storage_full(true)
  tab.visit(three_things)
  expect contents(tab) == the_three_things and tab.address() == ordinary
}

// parcel.tests cuts the parcel itself at every place.
test "a link that's cut short in its tray's part opens the handful, and says so" {
  set_time_limit(3m)
  tab = open_blank_tab()
  in_the_lead = List.filled_by("&with=".size, it => ordinary.size + 1 + it)
  for end in in_the_lead + [three_things.size - 8, three_things.size - 1] {
    tab.visit(three_things[..end])
    expect tab.is_visible(unreadable) and tab.address() == ordinary and contents(tab) == []
  }

  expect progress_listed(tab) == [] and storage_of(tab).size == 0
}

test "a damaged link leaves your own game as it was" {
  set_time_limit(2m)
  tab = open_game()
  put(tab, red_square, "C1")
  saved = storage_of(tab)
  tab.visit(
    each(
      three_things.replace("004", "008"),
      three_things.replace("004", "%ff%"),
      three_things.replace("thimble", "vat").replace("004", "é"),
      three_things + "0".repeat(5000),
    )
  )

  expect tab.is_visible(unreadable) and tab.address() == ordinary
  expect contents(tab) == ["C1 {red_square}"] and storage_of(tab) == saved
}

test "a tray isn't laid out in another handful" {
  set_time_limit(2m)
  tab = open_tab(three_things.replace("handful=1", each("handful=2", "handful=x", "")))
  expect tab.is_visible(unreadable) and contents(tab) == [] and not tab.address().contains("with")
}

test "a mark that's stuck to a link is only noticed after a tray" {
  set_time_limit(2m)
  tab = open_tab("/?tray=pincushion&handful=4")
  tab.click("Try an idea")
  tab.visit("/?tray=heirloom&handful=1)")
  expect tab.address() == "/?tray=pincushion&handful=4" and is_trying(tab)
  expect tab.count(css("dialog, .toast")) == 0
  tab.visit(three_things + ".")
  expect tab.address() == ordinary and contents(tab) == [] and tab.is_visible(unreadable)
}

test "what a messenger adds to a link isn't taken for a tray, and doesn't spoil one" {
  set_time_limit(2m)
  extra = each("&from=a-friend", "#top")
  tab = open_tab(ordinary + extra)
  expect not tab.is_visible(unreadable) and tab.address() == ordinary + extra
  expect contents(open_tab(three_things + extra)) == the_three_things
}

// A game with a hint taken, a button placed and a trial on.
fn open_own_game() -> BrowserTab {
  tab = open_game()
  type_keys(tab, "h escape")
  put(tab, red_square, "C1")
  tab.click("Try an idea")
  tab
}

test "a link asks before it replaces your own tray, and saves nothing if you keep that" {
  set_time_limit(2m)
  tab = open_own_game()
  saved = storage_of(tab)
  tab.visit(three_things)
  type_keys(tab, "u h")
  tab.reload()
  expect tab.is_visible(question) and tab.has_text(css("dialog"), "already begun")
  if each(true, false) { tab.click("Keep mine") } else { tab.press(each("escape", "enter")) }
  expect not tab.is_visible(question) and tab.address() == ordinary
  expect contents(tab) == ["C1 {red_square}"] and is_trying(tab)
  expect storage_of(tab) == saved
}

test "taking a link's tray is one move that ends your trial, and keeps your count of hints" {
  set_time_limit(2m)
  tab = open_own_game()
  tab.visit(three_things)
  tab.click("Take the link's tray")
  expect contents(tab) == the_three_things and not is_trying(tab) and tab.address() == ordinary
  tab.click("Undo")
  expect contents(tab) == ["C1 {red_square}"] and is_trying(tab) and not tab.is_visible(question)
  tab.click("Redo")
  for at, place in ["B1", "C1", "A2", "B2", "C2"] { put(tab, answer[at + 1], place) }
  expect tab.texts(css(".tally")) == ["6 buttons, with 1 hint"]
}

test "a trial on an empty tray has begun it, and Undo brings that back" {
  set_time_limit(2m)
  tab = open_game()
  tab.click("Try an idea")
  tab.visit(three_things)
  expect tab.is_visible(question) and tab.has_text(css("dialog"), "already begun this handful")
  tab.click("Take the link's tray")
  expect contents(tab) == the_three_things and not is_trying(tab)
  tab.click("Undo")
  expect contents(tab) == [] and is_trying(tab)
  expect progress_listed(tab) == ["0 of 6", "Trying an idea"]
}

test "it also asks about a solved tray" {
  set_time_limit(2m)
  tab = open_game()
  nearly_solve(tab)
  put(tab, red_flower, "C2")
  tab.visit(three_things)
  expect tab.has_text(css("dialog"), "already solved")
  takes = each(true, false)
  tab.click(if takes { "Take the link's tray" } else { "Keep mine" })
  expect tab.count(css(".lid")) == Int(not takes)
  expect progress_listed(tab) == if takes { ["1 of 6"] } else { [] }
}

test "it doesn't ask about a tray that's blank, or that holds just what the link does" {
  set_time_limit(2m)
  tab = open_game()
  tab.press("h")
  tab.visit(three_things)
  expect contents(tab) == the_three_things
  tab.click("Try an idea")
  saved = storage_of(tab)
  tab.visit(three_things)
  expect not tab.is_visible(question) and tab.address() == ordinary
  expect is_trying(tab) and storage_of(tab) == saved
}

test "an answer never replaces a move that another tab made while the question was open" {
  set_time_limit(2m)
  tab = open_own_game()
  other = open_tab(ordinary, browser: "other")
  set_storage(other, storage_of(tab))
  put(other, yellow_square, "B2")
  newer = storage_of(other)

  tab.visit(three_things)
  set_storage(tab, newer, is_heard: false)
  tab.click("Take the link's tray")
  expect storage_of(tab) == newer and tab.is_visible(question)
  tab.click("Take the link's tray")
  expect contents(tab) == the_three_things
  tab.click("Undo")
  expect contents(tab) == contents(other)
}

test "when two tabs ask about one link, taking it in either answers both" {
  set_time_limit(2m)
  open_own_game().close()
  (first, second) = (open_tab(three_things), open_tab(three_things))
  expect second.is_visible(question)
  first.click("Take the link's tray")
  expect not second.is_visible(question) and second.address() == ordinary
  expect contents(second) == the_three_things
}

const copy_with_my_tray = "Copy link with my tray"

fn send_to_a_friend(tab: BrowserTab) -> BrowserTab {
  tab.click(copy_with_my_tray)
  open_tab(copied_link(tab), browser: "friend")
}

test "the mouse or the keys copy a link with the tray, which says so and saves nothing" {
  set_time_limit(2m)
  tab = open_game()
  put(tab, blue_square, "A1")
  tab.click(compartment("B1"))
  tab.right_click("red")
  cross(tab, [red_flower], "B2")
  saved = storage_of(tab)
  match each(0..3) {
    0 => tab.click(copy_with_my_tray)
    1 => tab.press_in(copy_with_my_tray, "enter")
    else => tab.press("m")
  }

  expect copied_link(tab) == three_things
  expect tab.is_visible(
    "Copied. The link opens this handful, with your buttons, notes and crosses."
  )
  expect storage_of(tab) == saved and tab.address() == ordinary
}

test "mistakes travel too" {
  set_time_limit(2m)
  tab = open_game()
  put(tab, red_square, "A1")
  put(tab, green_flower, "B1")
  friend = send_to_a_friend(tab)
  expect contents(friend) == ["A1 {red_square}", "B1 {green_flower}"]
  expect friend.texts(css(".count-broken")) == ["2"]
  friend.click("Hint")
  expect friend.count(css(".compartment.hinted")) == friend.count(css("#compartment-0.hinted")) == 1
}

test "what's tacked in travels, but the trial and the hints don't, and copying isn't a move" {
  set_time_limit(2m)
  tab = open_game()
  tab.click("Hint")
  tab.press("escape")
  put(tab, blue_square, "A1")
  tab.click("Try an idea")
  put(tab, blue_flower, "B1")
  friend = send_to_a_friend(tab)
  tab.click("Undo")
  expect contents(tab) == ["A1 {blue_square}"] and is_trying(tab)

  expect contents(friend) == ["A1 {blue_square}", "B1 {blue_flower}"]
  expect not is_trying(friend) and friend.count(css(".tacked, .tacking")) == 0
  for at, place in ["C1", "A2", "B2", "C2"] { put(friend, answer[at + 2], place) }
  expect friend.texts(css(".tally")) == ["6 buttons, without a hint"]
}

test "it isn't on offer for an empty tray, with a trial on or not, nor for a solved one" {
  set_time_limit(2m)
  tab = open_game()
  type_keys(tab, "m t m")
  expect is_trying(tab) and tab.is_disabled(copy_with_my_tray)
  tab.press("k")
  expect tab.is_disabled(copy_with_my_tray)
  nearly_solve(tab)
  expect tab.is_enabled(copy_with_my_tray)
  put(tab, red_flower, "C2")
  tab.press_in("Undo", "m")
  expect tab.is_disabled(copy_with_my_tray) and tab.copied() is none
}

test "one note or one cross is enough to send" {
  set_time_limit(2m)
  tab = open_game()
  if each(true, false) { type_keys(tab, "down r") } else { cross(tab, [red_flower], "B2") }
  expect contents(tab).size == 1 and contents(send_to_a_friend(tab)) == contents(tab)
}

test "Copy link still sends only the handful" {
  set_time_limit(2m)
  tab = open_game()
  put(tab, blue_square, "A1")
  tab.click("Copy link")
  expect tab.is_visible("Copied. The link opens this handful, without your moves.")
  expect copied_link(tab) == ordinary and contents(open_tab(ordinary, browser: "friend")) == []
}

test "there's room for it at every width, and it's in sight on a laptop" {
  set_time_limit(2m)
  tab = open_tab(three_things)
  tab.click("Try an idea")
  put(tab, blue_flower, "B1")
  for width in [320, 390, 839, 840, 1280] {
    tab.resize(width, 800)
    expect not tab.overflows_horizontally(css("html"))
    expect are_apart(tab.bounding_boxes(css(".sharing, .guide, .notepad, .tin, .tray")))
  }

  expect tab.bounding_box(css(".page")).height <= 800.0
}

test "going back from the question changes neither game" {
  set_time_limit(2m)
  tab = open_own_game()
  tab.visit("/?tray=thimble&handful=2")
  saved = storage_of(tab)
  tab.visit(three_things)
  tab.back()
  expect not tab.is_visible(question) and tab.address() == "/?tray=thimble&handful=2"
  expect storage_of(tab) == saved
}

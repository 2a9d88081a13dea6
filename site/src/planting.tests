// Puts saved games in a browser's storage, for the page tests to share. Text like this is in
// players' browsers, so never rewrite it to make a test pass.
import test_tabs { BrowserTab }

// Earlier versions kept every game under one key. Today each game has a key of its own.
pub type Form = old_key | own_keys

pub const blank_board = `{"placed":[null,null,null,null,null,null],"notes":[]}`
pub const yellow_in_b2 = blank_board.replace("[]", `[{"at":4,"trait":"yellow","is_present":true}]`)

// A game in a Thimble, as it's written in either form.
pub fn saved_game(seed: Int, board: Str) -> Text {
  `{"deal":{"level":"thimble","seed":`
    + "{seed}"
    + `},"board":`
    + board
    + `,"hints_taken":0,"is_won":false}`
}

// Saves games as if they'd been played in this order. The old key then holds just these, while own
// keys are added to any that are there.
pub fn plant(tab: BrowserTab, form: Form, games: [Text], is_heard: Bool = true) {
  if form == :old_key {
    return tab.store(:local, "games", `{"games":[` + games.join(",") + "]}", is_heard: is_heard)
  }

  first = count_own_keys(tab) + 1
  for index, game in games {
    id = first + index
    numbers = `,"turn":3,"time":` + "{2_000_000_000_000 + id}" + `,"link_time":0}`
    save = `{"id":"` + "{id}" + `","game":` + game + numbers
    tab.store(:local, "game/{id}", save, is_heard: is_heard)
  }
}

pub fn count_own_keys(tab: BrowserTab) -> Int {
  tab.stored_keys(:local).count(key => key.starts_with("game/"))
}

// Plays random sessions on the page and on a plain model, and compares all that the table shows
// after each move.
import random { Rng }
import test_tabs { BrowserTab, css, open_tab }
import ./board { Cross, Note }
import ./button { Button, Trait }
import ./onlooker { Table, matches, name_of, traits_of }
import ./player { copied_link, open_game, type_keys }
import ./puzzle { Puzzle }
import ./setter

with test_tabs

type Move =
  | place(button: Size, at: Size)
  | place_the_right_one(at: Size)
  | put_back(at: Size)
  | press_on_the_pad(at: Size, trait: Trait)
  | toggle_no(at: Size, trait: Trait)
  | cross_a_button(button: Size, at: Size)
  | try_an_idea
  | keep
  | unpick
  | unpick_and_cross_out
  | undo
  | redo
  | start_over
  | reload
  | play_another_handful
  | elsewhere(Visit)
  | copy_link_with_tray
  | open_the_link(takes_its_tray: Bool)

// What's done in a second tab.
type Visit = play_another_handful | ask_for_a_hint | place_the_right_one(at: Size) | try_an_idea

// A trial is every table since it began.
data State { table: Table, trial: List<Table> = [] }

// The first move of the trial, if that put a button from the tin into an empty compartment.
fn State.guess(self) -> Cross? {
  [start, next, ..] = @trial else return none
  if next.in_the_tin().size != start.in_the_tin().size - 1 { return none }
  button = try start.in_the_tin().first_where(it => next.placed.has(it))
  Cross { at: try next.placed.find(button), button }
}

// Whatever isn't on this table is tacked.
fn State.start(self) -> Table { @trial.first() else @table }

data Model {
  answer: List<Button>,
  now: State,
  earlier: List<State> = [],
  undone: List<State> = [],
  copied: Table? = none,
}

fn blank(puzzle: Puzzle) -> Table { Table { puzzle, placed: List.filled(6, none), notes: [] } }

fn Model.forget_history(edit self) { (@earlier, @undone) = ([], []) }

fn Model.solves(self, table: Table) -> Bool { table.placed == @answer.map(it => some(it)) }

fn Model.is_won(self) -> Bool { @solves(@now.table) }

fn Model.enter(edit self, next: State) {
  if next == @now { return }
  @earlier.push(replace(edit @now, next))
  @undone.clear()
}

fn Model.go_on_to(edit self, next: Table) {
  if next == @now.table { return }
  goes_on = not @now.trial.is_empty() and not @solves(next)
  @enter(State { table: next, trial: if goes_on { @now.trial + [next] } else { [] } })
}

fn Model.try_an_idea(edit self) {
  if @now.trial.is_empty() and not @is_won() {
    @enter(State { table: @now.table, trial: [@now.table] })
  }
}

fn Model.toggle_cross(edit self, cross: Cross) {
  var next = copy @now.table
  if next.crosses.has(cross) {
    next.crosses.retain(it => it != cross)
  } else {
    next.crosses.push(cross)
  }

  @go_on_to(next)
}

fn Model.put(edit self, at: Size, button: Button?) {
  var next = copy @now.table
  next.placed[at] = button
  @go_on_to(next)
}

fn Model.noted(self, at: Size, trait: Trait) -> Bool? {
  @now.table.notes.first_where(it => it.at == at and it.trait == trait)?.is_present
}

fn Model.note(edit self, at: Size, trait: Trait, answer: Bool?) {
  if @now.table.puzzle.anchors.any(it => it.at == at and it.trait.feature == trait.feature) {
    return
  }

  var next = copy @now.table
  next.notes.retain(it => it.at != at or it.trait != trait)
  if answer == true {
    next.notes.retain(it => it.at != at or it.trait.feature != trait.feature or not it.is_present)
  }

  if answer is some(is_present) { next.notes.push(Note { at, trait, is_present }) }
  @go_on_to(next)
}

// A link doesn't say in what order things were added, so they arrive in the order of pad and tin.
fn tidied(table: Table) -> Table {
  Table {
    ..table,
    notes: table.notes.sorted_by(it => (it.at, Int(it.trait))),
    crosses: table.crosses.sorted_by(it => (it.at, table.puzzle.handful.find(it.button) else 0)),
  }
}

fn choose(tab: BrowserTab, at: Size) { tab.press_in(css("#compartment-{at}"), "enter") }

fn press_if_enabled(tab: BrowserTab, label: Str) {
  if tab.is_enabled(label) { tab.press_in(label, "enter") }
}

fn place(tab: BrowserTab, edit model: Model, at: Size, button: Button) {
  if model.now.table.placed.has(button) { return }
  choose(tab, at)
  tab.press_in(name_of(button), "enter")
  model.put(at, button)
}

fn make(tab: BrowserTab, edit model: Model, move: Move) {
  // A solved tray's compartments can't be chosen.
  if model.is_won() and move is :put_back(_) | :press_on_the_pad(_, _) | :toggle_no(_, _) { return }
  match move {
    :place(button, at) => place(tab, edit model, at, model.answer[button])
    :place_the_right_one(at) => place(tab, edit model, at, model.answer[at])
    :put_back(at) => {
      choose(tab, at)
      tab.press("backspace")
      model.put(at, none)
    }
    :press_on_the_pad(at, trait) => {
      choose(tab, at)
      press_if_enabled(tab, trait.label)
      model.note(at, trait, match model.noted(at, trait) {
        none => true
        some(true) => false
        some(false) => none
      })
    }
    :toggle_no(at, trait) => {
      choose(tab, at)
      if tab.is_enabled(trait.label) { tab.right_click(trait.label) }
      model.note(at, trait, if model.noted(at, trait) == false { none } else { false })
    }
    :cross_a_button(index, at) => {
      (button, table) = (model.answer[index], model.now.table)
      if table.placed[at] is not none or table.placed.has(button) { return }
      choose(tab, at)
      tab.press("x")
      tab.press_in(name_of(button), "enter")
      model.toggle_cross(Cross { at, button })
    }
    :try_an_idea => {
      tab.press("t")
      model.try_an_idea()
    }
    :keep => {
      tab.press("k")
      model.enter(State { table: model.now.table })
    }
    :unpick => {
      tab.press("u")
      model.enter(State { table: model.now.start() })
    }
    :unpick_and_cross_out => {
      tab.press("c")
      cross = model.now.guess() else return
      var table = model.now.start()
      if not table.crosses.has(cross) { table.crosses.push(cross) }
      model.enter(State { table })
    }
    :undo => {
      press_if_enabled(tab, "Undo")
      if model.earlier.pop() is some(it) { model.undone.push(replace(edit model.now, it)) }
    }
    :redo => {
      press_if_enabled(tab, "Redo")
      if model.undone.pop() is some(it) { model.earlier.push(replace(edit model.now, it)) }
    }
    :start_over => {
      press_if_enabled(tab, "Start over")
      model.enter(State { table: blank(model.now.table.puzzle) })
    }
    :reload => {
      tab.reload()
      model.forget_history()
    }
    :play_another_handful => {
      tab.press_in("New handful", "enter")
      type_keys(tab, "h h h")
      tab.back()
    }
    :elsewhere(visit) => pay(edit model, visit)
    :copy_link_with_tray => {
      tab.press("m")
      table = model.now.table
      if table != blank(table.puzzle) and not model.is_won() { model.copied = tidied(table) }
    }
    :open_the_link(takes_its_tray) => {
      sent = copy model.copied else return
      tab.visit(copied_link(tab))
      model.forget_history()
      is_news = sent != tidied(model.now.table)
      asks = is_news and model.now != State { table: blank(sent.puzzle) }
      expect tab.is_visible("Replace your tray?") == asks
      if asks {
        tab.press_in(if takes_its_tray { "Take the link's tray" } else { "Keep mine" }, "enter")
      }

      if is_news and (takes_its_tray or not asks) { model.enter(State { table: sent }) }
      expect tab.address() == "/?tray=thimble&handful=1"
    }
  }

  tab.press("escape")
}

// Undo lasts through anything but a move on this very tray, which it mustn't take back.
fn pay(edit model: Model, visit: Visit) {
  before = copy model.now
  other = open_tab("/?tray=thimble&handful={if visit == :play_another_handful { 2 } else { 1 }}")
  match visit {
    :play_another_handful => type_keys(other, "h h h")
    :ask_for_a_hint => other.press("h")
    :place_the_right_one(at) => place(other, edit model, at, model.answer[at])
    :try_an_idea => {
      other.press("t")
      model.try_an_idea()
    }
  }

  if model.now != before { model.forget_history() }
  other.close()
}

fn tacking(is_old: Bool) -> Text {
  if is_old { "" } else { " (tacked in)" }
}

fn expect_compartments(tab: BrowserTab, seen: Table, start: Table, is_won: Bool) {
  for at, occupant in seen.placed {
    label = tab.attribute(css("#compartment-{at}"), "aria-label") else ""
    parts = label.split_text(", ").list()
    expect parts[1] == (occupant.map(name_of) else "empty")
    expect parts.filter(it => it.starts_with("noted ")).map(it => "{it}")
      == seen.notes.filter(it => it.at == at).map(it => {
        "noted {if it.is_present { "" } else { "not " }}{it.trait.label}{tacking(start.notes.has(it))}"
      })

    crosses = seen.crosses.filter(it => it.at == at)
    expect parts.filter(it => it.starts_with("crossed out ")).map(it => "{it}")
      == crosses.map(it => "crossed out {name_of(it.button)}{tacking(start.crosses.has(it))}")

    is_tacked = occupant is not none and occupant != start.placed[at]
    expect parts.has("tacked in") == is_tacked
    expect tab.count(css("#compartment-{at} .tacking")) == Int(is_tacked)

    clashes = not is_won and crosses.any(it => it.button == occupant)
    expect tab.count(css("#compartment-{at} .defied")) == Int(clashes)

    kept = crosses.count(it => start.crosses.has(it))
    counts = [kept, crosses.size - kept].filter(it => it > 0 and occupant is none)
    expect tab.texts(css("#compartment-{at} .cross-count")) == counts.map(it => "{it}")
  }
}

fn expect_breaches(tab: BrowserTab, seen: Table, is_won: Bool) {
  var broken = 0
  for index, divider in seen.puzzle.dividers {
    standing = match (seen.placed[divider.first], seen.placed[divider.second]) {
      (some(a), some(b)) => if matches(a, b) == divider.count { "met" } else { "broken" }
      else => "open"
    }

    expect tab.count(css(".count-{standing}:nth-of-type({index + 1})")) == 1
    if standing == "broken" { broken += 1 }
  }

  // In this puzzle, no compartment has two pins.
  for anchor in seen.puzzle.anchors {
    clashes = seen.placed[anchor.at] is some(button) and not traits_of(button).has(anchor.trait)
    expect tab.count(css("#compartment-{anchor.at} .anchor.clashing")) == Int(clashes)
    broken += Int(clashes)
  }

  expect tab.count(css(".complaint")) == min(broken, 1)
  expect tab.texts(css(".complaint small"))
    == if broken > 1 { ["({broken - 1} more to mend)"] } else { [] }
  expect tab.count(css(".lid")) == Int(is_won)
}

fn expect_dimming(tab: BrowserTab, seen: Table) {
  expect tab.count(css(".piece")) == seen.in_the_tin().size
  for at, occupant in seen.placed {
    if occupant is not none { continue }
    choose(tab, at)
    fitting = seen.fitting(at)
    expect tab.count(css(".piece:not(.dimmed)")) == fitting.size
    crosses = seen.crosses.filter(it => it.at == at and not seen.placed.has(it.button))
    expect tab.count(css(".cross")) == crosses.size
    for button in fitting {
      expect tab.count(css(".piece[aria-label='{name_of(button)}']:not(.dimmed)")) == 1
    }
  }

  tab.press("escape")
  for button in seen.in_the_tin() {
    tab.press_in(name_of(button), "enter")
    for at, occupant in seen.placed {
      is_home = occupant is none and seen.fitting(at).has(button)
      expect tab.count(css("#compartment-{at}.welcoming")) == Int(is_home)
    }

    tab.press("escape")
  }
}

// This tray is listed, once, while it holds anything or has a trial on, and isn't solved.
fn expect_listing(tab: BrowserTab, seen: Table, is_trying: Bool, is_won: Bool) {
  placed = 6 - seen.in_the_tin().size
  is_unfinished = (seen != blank(seen.puzzle) or is_trying) and not is_won
  tab.press_in("Unfinished", "enter")
  expect tab.texts(css(".entry[href$='handful=1'] .placed"))
    == if is_unfinished { ["{placed} of 6"] } else { [] }
  expect tab.count(css(".entry[href$='handful=1'] .ribbon")) == Int(is_trying)
  tab.press("escape")
}

fn play(moves: [Move]) {
  tab = open_game()
  solved = setter.set(:thimble, 1)
  var model = Model { answer: solved.answer, now: State { table: blank(solved.puzzle) } }
  for move in moves {
    make(tab, edit model, move)
    (seen, is_trying) = (model.now.table, not model.now.trial.is_empty())
    expect_compartments(tab, seen, model.now.start(), model.is_won())
    expect_breaches(tab, seen, model.is_won())
    expect_dimming(tab, seen)
    expect_listing(tab, seen, is_trying, model.is_won())
    expect player.is_trying(tab) == is_trying
    expect tab.is_visible("Unpick and cross out") == (model.now.guess() is not none)
    expect tab.is_enabled("Undo") == not model.earlier.is_empty()
    expect tab.is_enabled("Redo") == not model.undone.is_empty()
  }
}

fn any_move(edit rng: Rng) -> Move {
  (at, trait) = (Size(rng.below(6)), Trait.all[rng.below(12)])
  match rng.below(23) {
    0..=3 => :place(rng.below(6), at)
    4..=5 => :place_the_right_one(at)
    6..=7 => :put_back(at)
    8..=11 => :press_on_the_pad(at, trait)
    12..=13 => :toggle_no(at, trait)
    14..=16 => :undo
    17..=18 => :redo
    19 => :elsewhere(:play_another_handful)
    20 => :elsewhere(:ask_for_a_hint)
    21 => :elsewhere(:place_the_right_one(at))
    else => [Move.start_over, :reload, :play_another_handful][rng.below(3)]
  }
}

// Half of these are the moves above. The rest try ideas, and cross out just two of the buttons, so
// that they often come back to the same cross.
fn any_move_or_idea(edit rng: Rng) -> Move {
  (button, at) = (Size(rng.below(2)), Size(rng.below(3)))
  match rng.below(24) {
    0..=2 => :cross_a_button(button, at)
    3..=4 => :place(button, at)
    5..=7 => :try_an_idea
    8 => :elsewhere(:try_an_idea)
    9 => :unpick_and_cross_out
    10..=11 => [Move.keep, :unpick, :unpick_and_cross_out][rng.below(3)]
    else => any_move(edit rng)
  }
}

// A session takes seconds, so there are a few long ones in place of a parameter's hundreds.
test "the page agrees with a plain model of the game" {
  set_time_limit(10m)
  var rng = random.new(each(0..6))
  play(List.filled_by(40, _ => any_move(edit rng)))
}

test "it also agrees about crosses and trials" {
  set_time_limit(10m)
  var rng = random.new(each(0..4))
  play(List.filled_by(40, _ => any_move_or_idea(edit rng)))
}

test "it also agrees when links with the tray are copied, and opened later" {
  set_time_limit(10m)
  var rng = random.new(each(0..2))
  play(List.filled_by(40, _ => match rng.below(6) {
    0 => Move.copy_link_with_tray
    1 => :open_the_link(rng.below(3) > 0)
    else => any_move_or_idea(edit rng)
  }))
}

// Random moves seldom win, or come back to the same note.
test "it also agrees through a win, and through notes that replace one another" {
  set_time_limit(2m)
  notes: List<Move> = [
    :press_on_the_pad(4, :red), :toggle_no(4, :green), :press_on_the_pad(1, :blue),
    :press_on_the_pad(4, :blue), :press_on_the_pad(4, :blue), :toggle_no(4, :blue),
    :press_on_the_pad(4, :green), :place(3, 4), :put_back(4),
  ]
  play(
    notes
      + List.filled_by(6, at => Move.place_the_right_one(at))
      + [:undo, :redo, :reload, :start_over, :undo, :play_another_handful]
  )
}

test "it also agrees through a trial that guesses a crossed button, and one that wins" {
  set_time_limit(2m)
  guessing: List<Move> = [
    :cross_a_button(0, 0), :cross_a_button(1, 0), :try_an_idea, :place(0, 0), :put_back(0),
    :cross_a_button(1, 0), :cross_a_button(2, 0), :unpick_and_cross_out, :try_an_idea,
  ]
  play(
    guessing
      + List.filled_by(6, at => Move.place_the_right_one(at))
      + [:try_an_idea, :undo, :reload, :start_over, :undo, :unpick]
  )
}

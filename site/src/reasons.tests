// Reads every hint of whole games as a doubtful player would. Each fact that a hint gives has to be
// one that can be seen on the table, and together they have to lead to its conclusion.
import random
import ./board { Board, Cross, Note }
import ./button { Button, Trait }
import ./deduction { Finding, Step }
import ./explaining { Tag, explain, nudge, tags }
import ./hint { next_hint }
import ./onlooker { Table, feature_names, matches, name_of, traits_of }
import ./puzzle { Divider }
import ./setter { Level }
import ./shelf { Seed }
import ./solver { Solved }

table Phrase  | yes: Str          | no: Str                    | feature: Str {
  red         | "is red"          | "isn't red"                | "color"
  yellow      | "is yellow"       | "isn't yellow"             | "color"
  green       | "is green"        | "isn't green"              | "color"
  blue        | "is blue"         | "isn't blue"               | "color"
  round       | "is round"        | "isn't round"              | "shape"
  square      | "is square"       | "isn't square"             | "shape"
  flower      | "is a flower"     | "isn't a flower"           | "shape"
  small       | "is small"        | "isn't small"              | "size"
  large       | "is large"        | "isn't large"              | "size"
  two_holes   | "has two holes"   | "doesn't have two holes"   | "holes"
  three_holes | "has three holes" | "doesn't have three holes" | "holes"
  four_holes  | "has four holes"  | "doesn't have four holes"  | "holes"
}

fn phrase(trait: Trait) -> Phrase { Phrase.from_name(trait.name) else panic("each has a phrase") }

fn says(trait: Trait, is_present: Bool) -> Text {
  if is_present { phrase(trait).yes } else { phrase(trait).no }
}

fn in_a_row(items: [Text]) -> Text {
  match items {
    [] => panic("a hint lists nothing")
    [only] => only
    [a, b] => "{a} and {b}"
    else => "{items[0]}, {in_a_row(items[1..])}"
  }
}

// What a hint has to say and to tag, apart from its conclusion.
data Grounds { nudge: Text, reason: Text, tags: List<Tag> = [] }

fn tagged(buttons: [Button], at: Size) -> List<Tag> { buttons.map(button => Tag { button, at }) }

fn think_about(seen: Table, step: Step) -> Text {
  :feature(trait, _) =
    step.finding else return "Think about which button goes in {seen.place(step.at)}"
  "Think about the {phrase(trait).feature} of {seen.place(step.at)}"
}

fn sides(seen: Table, divider: Divider) -> Text {
  "{seen.place(divider.first)} and {seen.place(divider.second)}"
}

fn other_side(seen: Table, step: Step, divider: Divider) -> Size {
  expect seen.puzzle.dividers.has(divider) and [divider.first, divider.second].has(step.at)
  divider.first + divider.second - step.at
}

// Checks that these candidates leave no room for doubt, and says what they have in common.
fn settles(candidates: [Button], finding: Finding) -> Text {
  match finding {
    :button(button) => {
      expect candidates == [button]
      ""
    }
    :feature(trait, is_present) => {
      expect candidates.size > 1 and candidates.all(it => traits_of(it).has(trait) == is_present)
      ", and {if is_present { "each" } else { "none" }} of them {phrase(trait).yes}"
    }
  }
}

fn by_the_spill(seen: Table, step: Step) -> Grounds {
  (at, place, fitting) = (step.at, seen.place(step.at), seen.fitting(step.at))
  var clues = List<Text>()
  if seen.puzzle.anchors.any(it => it.at == at) { clues.push("what's pinned") }
  if seen.notes.any(it => it.at == at) { clues.push("your notes") }
  if not seen.only_crossed(at).is_empty() { clues.push("your crosses") }
  for (other, count) in seen.filled_neighbors(at) {
    clues.push("the {count} with {seen.place(other)}")
  }

  opening = match (clues.size, seen.in_the_tin().size, fitting.size) {
    (0, 1, _) => "Just one button is left"
    (0, left, _) => "There are {left} buttons in the tin"
    (_, _, 1) => "Going by {in_a_row(clues)}, just one button fits {place}"
    (_, _, count) => "Going by {in_a_row(clues)}, {count} buttons fit {place}"
  }

  Grounds {
    nudge: "{think_about(seen, step)}, and look at what still fits there.",
    reason: "{opening}{settles(fitting, step.finding)}.",
    tags: tagged(fitting, at),
  }
}

fn by_counting(seen: Table, step: Step, divider: Divider) -> Grounds {
  :feature(trait, is_present) = step.finding else panic("counting can't name a button")
  across = other_side(seen, step, divider)
  (here, there) = (seen.imaginable(step.at), seen.imaginable(across))
  is_across = traits_of(there[0]).has(trait)
  expect there.all(it => traits_of(it).has(trait) == is_across)

  // These are the features that match whichever buttons go in, or else that differ.
  do_match = is_across != is_present
  features = [0, 1, 2, 3]
    .filter(
      index => here.all(
        a => there.all(b => (traits_of(a)[index] == traits_of(b)[index]) == do_match)
      )
    )
    .map(index => feature_names[index])
  expect not features.has(phrase(trait).feature)

  (both, count) = (sides(seen, divider), divider.count)
  rule = if do_match {
    expect features.size == count and is_across
    if count == 0 {
      "The 0 means that {both} share nothing."
    } else {
      "{both} already match in {in_a_row(features)}, which uses up their {count}."
    }
  } else {
    expect features.size + count == 4
    "{both} differ in {in_a_row(features)}, so their {count} needs all else to match."
  }

  Grounds {
    nudge: "{think_about(seen, step)}, and the {count} between {both}.",
    reason: "{rule} {seen.place(across)} {says(trait, is_across)}.",
  }
}

fn by_the_last_home(seen: Table, step: Step) -> Grounds {
  :button(button) = step.finding else panic("only a button has a home")
  for at, occupant in seen.placed {
    expect (occupant is none and seen.fitting(at).has(button)) == (at == step.at)
  }

  is_crossed = seen.puzzle.compartments().any(at => seen.only_crossed(at).has(button))
  joint = if is_crossed { "and with your crosses," } else { "and" }
  Grounds {
    nudge: "One of the buttons that fit {seen.place(step.at)} has nowhere else to go.",
    reason: "Every button has to go somewhere, {joint} the tagged one fits no other compartment.",
    tags: tagged([button], step.at),
  }
}

const amounts: List<Str> = [
  "nothing", "exactly 1 feature", "exactly 2 features", "exactly 3 features",
]

fn by_pairing(seen: Table, step: Step, divider: Divider) -> Grounds {
  across = other_side(seen, step, divider)
  partners = seen.fitting(across)
  expect seen.placed[across] is none and partners.size > 1

  paired = seen.fitting(step.at).filter(a => partners.any(b => matches(a, b) == divider.count))
  needed = if paired.size == 1 { "the one" } else { "one of the {paired.size}" }
  place = seen.place(step.at)
  only = if seen.only_crossed(across).is_empty() { "Only" } else { "With your crosses, only" }
  those = if seen.only_crossed(step.at).is_empty() {
    "those,"
  } else {
    "those, and going by your crosses,"
  }

  Grounds {
    nudge: "{think_about(seen, step)}. Which pairs could make the {divider.count} between {sides(seen, divider)}?",
    reason: "{only} the {partners.size} buttons tagged {seen.place(across)} fit there. "
      + "To share {amounts[divider.count]} with one of {those} "
      + "{place} needs {needed} tagged {place}{settles(paired, step.finding)}.",
    tags: tagged(paired, step.at) + tagged(partners, across),
  }
}

// Follows the hints to the end, checking each one, and returns their explanations.
fn read_every_hint(solved: Solved, take board: Board) -> List<Text> {
  puzzle = solved.puzzle
  var explanations = List<Text>()
  while next_hint(solved, board) is some(hint) {
    :step(step) = hint else panic("the player has made no mistake")
    seen = Table { puzzle, placed: board.placed, notes: board.notes, crosses: board.crosses }
    expect seen.placed[step.at] is none

    grounds = match step.reason {
      :spill => by_the_spill(seen, step)
      :counting(divider) => by_counting(seen, step, divider)
      :last_home => by_the_last_home(seen, step)
      :pairing(divider) => by_pairing(seen, step, divider)
    }

    conclusion = match step.finding {
      :feature(trait, is_present) => says(trait, is_present)
      :button(button) => "takes the {name_of(button)}"
    }

    explanation = explain(puzzle, board, hint)
    expect explanation == "{grounds.reason} So {seen.place(step.at)} {conclusion}."
    expect nudge(puzzle, hint) == grounds.nudge and tags(puzzle, board, hint) == grounds.tags
    explanations.push(explanation)
    hint.apply(edit board)
  }

  expect board.full_tray() == solved.answer
  explanations
}

test "every reason in these games can be seen on the table, and they have every kind" {
  set_time_limit(3m)
  var explanations = List<Text>()
  for level in Level.all {
    for seed in 0..8 {
      explanations.extend(read_every_hint(setter.set(level, seed), Board(level.size())))
    }
  }

  for wording in [
    "The 0 means", "already match in", "differ in", "buttons fit", "just one button fits",
    "each of them", "none of them", "Just one button is left", "buttons in the tin",
    "fits no other compartment", "needs the one tagged", "needs one of the",
  ] {
    expect explanations.any(it => it.contains(wording))
  }
}

test "so can every reason that rests on right crosses, and each kind of reason says so" {
  set_time_limit(3m)
  var rng = random.new(0), explanations = List<Text>()
  for level in Level.all {
    for seed in 0..8 {
      solved = setter.set(level, seed)
      var board = Board(level.size())
      for at, right in solved.answer {
        for button in solved.answer {
          if button != right and rng.below(20) <= seed { board.cross_out(Cross { at, button }) }
        }
      }

      explanations.extend(read_every_hint(solved, board))
    }
  }

  for wording in [
    "your crosses, just one button fits", "with your crosses, the tagged one",
    "With your crosses, only", "and going by your crosses",
  ] {
    expect (wording, explanations.any(it => it.contains(wording))) == (wording, true)
  }
}

type RightMove = place(at: u8) | note(at: u8, trait: Trait) | cross(at: u8, button: u8)

test "so can every reason that follows a player's own right moves" (
  level: Level,
  seed: Seed,
  moves: List<RightMove>,
) {
  set_time_limit(5m)
  solved = setter.set(level, seed)
  var board = Board(level.size())
  for move in moves {
    match move {
      :place(at) => board.place(at % level.size(), solved.answer[at % level.size()])
      :note(spot, trait) => {
        at = spot % level.size()
        board.write(Note { at, trait, is_present: traits_of(solved.answer[at]).has(trait) })
      }
      :cross(spot, index) => {
        (at, button) = (spot % level.size(), solved.answer[index % level.size()])
        if button != solved.answer[at] { board.cross_out(Cross { at, button }) }
      }
    }
  }

  _ = read_every_hint(solved, board)
}

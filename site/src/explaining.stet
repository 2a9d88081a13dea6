// Puts a hint into words: first a nudge that says where to look, and then the whole reasoning.
import ./board { Board, Cross, agrees }
import ./button { Button, Feature, Trait, shared_count }
import ./counting { Outline, covers, must_differ, must_match, outline, verdict }
import ./deduction { Finding, Step, with_a_partner }
import ./fitting { shortlist }
import ./hint { Hint }
import ./puzzle { Divider, Puzzle, obeys_rules }
import ./route { is_open }
import ./words {
  both_sides, button_name, feature_list, listed, note_name, place_name, predicate, shared_amount,
}

pub fn nudge(puzzle: Puzzle, hint: Hint) -> Text {
  place = place_name(puzzle, hint.at())
  :step(step) = hint else return "Something in {place} isn't right."
  subject = match step.finding {
    :feature(trait, _) => "the {trait.feature.name} of {place}"
    :button(_) => "which button goes in {place}"
  }

  match step.reason {
    :spill => "Think about {subject}, and look at what still fits there."
    :counting(divider) =>
      "Think about {subject}, and the {divider.count} between {both_sides(puzzle, divider)}."
    :last_home => "One of the buttons that fit {place} has nowhere else to go."
    :pairing(divider) => "Think about {subject}. Which pairs could make the {divider.count} between {both_sides(puzzle, divider)}?"
  }
}

pub fn explain(puzzle: Puzzle, board: Board, hint: Hint) -> Text {
  place = place_name(puzzle, hint.at())
  match hint {
    :wrong_button(_, button) => "The {button_name(button)} doesn't belong in {place}."
    :wrong_note(note) =>
      "Your note “{note_name(note.trait, note.is_present)}” in {place} is mistaken."
    :wrong_cross(cross) => "Your cross on the {button_name(cross.button)} in {place} is mistaken."
    :step(step) => "{grounds(puzzle, board, step)} {conclusion(place, step.finding)}"
  }
}

fn conclusion(place: Str, finding: Finding) -> Text {
  match finding {
    :feature(trait, is_present) => "So {place} {predicate(trait, is_present)}."
    :button(button) => "So {place} takes the {button_name(button)}."
  }
}

fn grounds(puzzle: Puzzle, board: Board, step: Step) -> Text {
  match step.reason {
    :spill => from_spill(puzzle, board, step)
    :counting(divider) => from_counting(puzzle, board, step, divider)
    :last_home => from_last_home(puzzle, board, step)
    :pairing(divider) => from_pairing(puzzle, board, step, divider)
  }
}

fn from_spill(puzzle: Puzzle, board: Board, step: Step) -> Text {
  place = place_name(puzzle, step.at)
  clues = clues_at(puzzle, board, step.at)
  count = shortlist(puzzle, board, step.at).size
  opening = match (clues.is_empty(), count) {
    (true, 1) => "Just one button is left"
    (true, _) => "There are {count} buttons in the tin"
    (false, 1) => "Going by {listed(clues)}, just one button fits {place}"
    (false, _) => "Going by {listed(clues)}, {count} buttons fit {place}"
  }

  "{opening}{in_common(step.finding)}."
}

// The things that narrow down a compartment's buttons.
fn clues_at(puzzle: Puzzle, board: Board, at: Size) -> List<Text> {
  var clues = List<Text>()
  if puzzle.anchors.any(it => it.at == at) { clues.push("what's pinned") }
  if board.notes.any(it => it.at == at) { clues.push("your notes") }
  if is_narrowed_by_crosses(puzzle, board, at) { clues.push("your crosses") }
  for divider in puzzle.dividers {
    across = divider.across_from(at) else continue
    if board.placed[across] is not none {
      clues.push("the {divider.count} with {place_name(puzzle, across)}")
    }
  }

  clues
}

fn is_narrowed_by_crosses(puzzle: Puzzle, board: Board, at: Size) -> Bool {
  board.crosses.any(cross => cross.at == at and makes_a_difference(puzzle, board, cross))
}

// Whether the button would be a choice for its compartment, but for this cross.
fn makes_a_difference(puzzle: Puzzle, board: Board, cross: Cross) -> Bool {
  var without = copy board
  without.take_off(cross)
  board.placed[cross.at] is none and shortlist(puzzle, without, cross.at).has(cross.button)
}

fn from_last_home(puzzle: Puzzle, board: Board, step: Step) -> Text {
  uses_crosses = board.crosses.any(cross => {
    step.finding == :button(cross.button) and makes_a_difference(puzzle, board, cross)
  })

  "Every button has to go somewhere, and {if uses_crosses { "with your crosses, " } else { "" }}"
    + "the tagged one fits no other compartment."
}

fn in_common(finding: Finding) -> Text {
  :feature(trait, is_present) = finding else return ""
  ", and {if is_present { "each" } else { "none" }} of them {predicate(trait, true)}"
}

// The features that account for a divider's number, and whether the neighbor has the trait.
data Tally { features: List<Feature>, do_match: Bool, is_across: Bool }

fn tally(here: Outline, there: Outline, trait: Trait, is_present: Bool) -> Tally {
  is_across = there.is_sure_of(trait)
  do_match = is_across != is_present
  features = Feature.all.filter(it => {
    it != trait.feature
      and if do_match { must_match(here, there, it) } else { must_differ(here, there, it) }
  })

  Tally { features, do_match, is_across }
}

// The features that a hint lists are just those in which the two buttons really match, or differ.
pub proof fn a_tally_is_true(
  here: Outline,
  there: Outline,
  a: Button,
  b: Button,
  trait: Trait,
  is_present: Bool,
) {
  require covers(here, a) and covers(there, b)
  require verdict(here, there, shared_count(a, b), trait) == is_present

  spec told = tally(here, there, trait, is_present)
  claim every feature: Feature {
    told.features.has(feature) == ((a.get(feature) == b.get(feature)) == told.do_match)
  }

  claim told.is_across == b.has(trait)
}

fn from_counting(puzzle: Puzzle, board: Board, step: Step, divider: Divider) -> Text {
  :feature(trait, is_present) = step.finding else panic("counting finds only features")
  across = other_side(step, divider)
  told = tally(outline(puzzle, board, step.at), outline(puzzle, board, across), trait, is_present)
  (sides, features) = (both_sides(puzzle, divider), feature_list(told.features))

  rule = if divider.count == 0 {
    "The 0 means that {sides} share nothing."
  } else if told.do_match {
    "{sides} already match in {features}, which uses up their {divider.count}."
  } else {
    "{sides} differ in {features}, so their {divider.count} needs all else to match."
  }

  "{rule} {place_name(puzzle, across)} {predicate(trait, told.is_across)}."
}

fn from_pairing(puzzle: Puzzle, board: Board, step: Step, divider: Divider) -> Text {
  across = other_side(step, divider)
  (place, other) = (place_name(puzzle, step.at), place_name(puzzle, across))
  partners = shortlist(puzzle, board, across).size
  count = with_a_partner(puzzle, board, step.at, divider).size
  needed = if count == 1 { "the one" } else { "one of the {count}" }
  only = if is_narrowed_by_crosses(puzzle, board, across) {
    "With your crosses, only"
  } else {
    "Only"
  }

  also = if is_narrowed_by_crosses(puzzle, board, step.at) {
    "and going by your crosses, "
  } else {
    ""
  }

  "{only} the {partners} buttons tagged {other} fit there. To share {shared_amount(divider.count)} "
    + "with one of those, {also}{place} needs {needed} tagged {place}{in_common(step.finding)}."
}

fn other_side(step: Step, divider: Divider) -> Size {
  divider.across_from(step.at) else panic("a step uses only its own compartment's dividers")
}

// A button in the spill that an explanation speaks of, and the compartment that it might go in.
pub data Tag { button: Button, at: Size }

pub fn tags(puzzle: Puzzle, board: Board, hint: Hint) -> List<Tag> {
  :step(step) = hint else return []
  match (step.reason, step.finding) {
    (:pairing(divider), _) => {
      across = other_side(step, divider)
      tag_all(with_a_partner(puzzle, board, step.at, divider), step.at)
        + tag_all(shortlist(puzzle, board, across), across)
    }
    (_, :button(button)) => tag_all([button], step.at)
    (:spill, _) => tag_all(shortlist(puzzle, board, step.at), step.at)
    else => []
  }
}

fn tag_all(buttons: [Button], at: Size) -> List<Tag> {
  claim every tag: Tag {
    result.has(tag) == (tag.at == at and buttons.has(tag.button))
  }

  buttons.map(button => Tag { button, at })
}

// The tin dims all but the tagged buttons, so a compartment's tags have to include the right one.
pub proof fn the_right_buttons_are_tagged(
  puzzle: Puzzle,
  board: Board,
  answer: [Button],
  step: Step,
) {
  require obeys_rules(puzzle, answer) and agrees(board, answer) and is_open(puzzle, board, step)

  claim if tags(puzzle, board, :step(step)) returns tagged {
    (step.reason is :counting(_) or tagged.has(Tag { button: answer[step.at], at: step.at }))
      and every tag in tagged {
        tagged.has(Tag { button: answer[tag.at], at: tag.at })
          and (tag.at != step.at or step.finding.is_true_of(tag.button))
      }
  }

  deduction.findings_are_true(puzzle, board, answer, step.at, step.reason)
  fitting.the_right_button_fits(puzzle, board, answer, step.at)
  if step.reason is :pairing(divider) and puzzle.across(step.at, divider) is some(across) {
    fitting.the_right_button_fits(puzzle, board, answer, across)
    prove with_a_partner(puzzle, board, step.at, divider).has(answer[step.at])
  }
}

// Reasoning across a divider by its number alone, before either button is known.
//
// If the matches that a number asks for have all been found, each other feature differs. If the
// differences have all been found, each other feature matches.
import ./board { Board, Note, agrees }
import ./button { Button, Feature, Trait, shared_count }
import ./puzzle { Puzzle, obeys_rules }

// The traits that a compartment's button may still have.
pub data Outline { traits: List<Trait> }

pub fn outline(puzzle: Puzzle, board: Board, at: Size) -> Outline {
  require at < board.placed.size
  claim every trait: Trait {
    result.traits.has(trait) == is_possible(puzzle, board, at, trait)
  }

  Outline { traits: Trait.all.filter(trait => is_possible(puzzle, board, at, trait)) }
}

pub fn is_possible(puzzle: Puzzle, board: Board, at: Size, trait: Trait) -> Bool {
  require at < board.placed.size

  if board.placed[at] is some(button) { return button.has(trait) }
  puzzle.anchors.all(it => it.at != at or not rules_out(it.trait, true, trait))
    and board.notes.all(it => it.at != at or not rules_out(it.trait, it.is_present, trait))
}

fn rules_out(noted: Trait, is_present: Bool, trait: Trait) -> Bool {
  if is_present { noted.feature == trait.feature and noted != trait } else { noted == trait }
}

// Whether every other trait of this feature has been ruled out.
pub fn Outline.is_sure_of(self, trait: Trait) -> Bool {
  @traits.all(it => it.feature != trait.feature or it == trait)
}

pub fn Outline.settled(self, feature: Feature) -> Trait? {
  @traits.first_where(it => it.feature == feature and @is_sure_of(it))
}

pub fn must_match(a: Outline, b: Outline, feature: Feature) -> Bool {
  a.traits.any(it => it.feature == feature and a.is_sure_of(it) and b.is_sure_of(it))
}

pub fn must_differ(a: Outline, b: Outline, feature: Feature) -> Bool {
  not a.traits.any(it => it.feature == feature and b.traits.has(it))
}

// Whether a divider's `count` of matches is used up by the features other than `feature`.
pub fn has_to_differ(a: Outline, b: Outline, count: Int, feature: Feature) -> Bool {
  Feature.all.count(it => it != feature and must_match(a, b, it)) == count
}

// Whether so many other features differ that a divider's `count` can't do without `feature`.
pub fn has_to_match(a: Outline, b: Outline, count: Int, feature: Feature) -> Bool {
  4 - Feature.all.count(it => it != feature and must_differ(a, b, it)) == count
}

// What the number says of `trait` on the side that's `here`, if it settles it either way.
pub fn verdict(here: Outline, across: Outline, count: Int, trait: Trait) -> Bool? {
  is_across = across.is_sure_of(trait)
  if is_across and has_to_differ(here, across, count, trait.feature) { return false }

  is_settled_across = is_across or not across.traits.has(trait)
  if is_settled_across and has_to_match(here, across, count, trait.feature) { return is_across }
  none
}

pub spec fn covers(outline: Outline, button: Button) -> Bool {
  every feature: Feature { outline.traits.has(button.get(feature)) }
}

pub proof fn an_outline_covers_the_answer(
  puzzle: Puzzle,
  board: Board,
  answer: [Button],
  at: Size,
) {
  require obeys_rules(puzzle, answer) and agrees(board, answer) and at < answer.size
  claim covers(outline(puzzle, board, at), answer[at])
}

pub proof fn a_verdict_is_true(here: Outline, across: Outline, a: Button, b: Button, trait: Trait) {
  require covers(here, a) and covers(across, b)
  claim if verdict(here, across, shared_count(a, b), trait) is some(is_present) {
    a.has(trait) == is_present
  }
}

// Ruling out more on either side never takes a verdict away.
pub proof fn a_verdict_stands(
  here: Outline,
  across: Outline,
  narrower_here: Outline,
  narrower_across: Outline,
  a: Button,
  b: Button,
  trait: Trait,
) {
  require covers(narrower_here, a) and covers(narrower_across, b)
  require every it in narrower_here.traits { here.traits.has(it) }
  require every it in narrower_across.traits { across.traits.has(it) }
  claim if verdict(here, across, shared_count(a, b), trait) is some(is_present) {
    verdict(narrower_here, narrower_across, shared_count(a, b), trait) == is_present
  }
}

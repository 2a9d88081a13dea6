// What the page calls things.
import ./board { Board }
import ./button { Button, Feature, Trait }
import ./checking { is_broken, matches_across, standing }
import ./puzzle { Divider, Puzzle }

pub fn column_name(column: Int) -> Text { "{Char(u8('A' + column))}" }

// Such as "B2", for the second column of the second row.
pub fn place_name(puzzle: Puzzle, at: Size) -> Text {
  "{column_name(at % puzzle.columns)}{at / puzzle.columns + 1}"
}

// Such as "small red round button with two holes".
pub fn button_name(button: Button) -> Text {
  "{button.size.label} {button.color.label} {button.shape.label} button with {button.holes.label}"
}

pub fn note_name(trait: Trait, is_present: Bool) -> Text {
  if is_present { trait.label } else { "not {trait.label}" }
}

// For a screen reader, which can't see the thread.
pub fn with_tacking(words: Str, is_tacked: Bool) -> Text {
  if is_tacked { "{words} (tacked in)" } else { words }
}

// Such as "is red", "isn't a flower" or "has two holes".
pub fn predicate(trait: Trait, is_present: Bool) -> Text {
  if trait.feature == :holes {
    return "{if is_present { "has" } else { "doesn't have" }} {trait.label}"
  }

  "{if is_present { "is" } else { "isn't" }} {if trait == :flower { "a flower" } else { trait.label }}"
}

// Such as "color, shape and size".
pub fn listed(items: [Text]) -> Text {
  last = items.last() else return "nothing"
  if items.size == 1 { last } else { "{items[..items.size - 1].join(", ")} and {last}" }
}

pub fn feature_list(features: [Feature]) -> Text { listed(features.map(it => "{it.name}")) }

pub fn both_sides(puzzle: Puzzle, divider: Divider) -> Text {
  "{place_name(puzzle, divider.first)} and {place_name(puzzle, divider.second)}"
}

pub fn shared_amount(count: Int) -> Text {
  if count == 0 { "nothing" } else { "exactly {count.with_noun("feature", "features")}" }
}

pub fn about_divider(puzzle: Puzzle, board: Board, divider: Divider) -> Text {
  sides = both_sides(puzzle, divider)
  wanted = shared_amount(divider.count)
  matches = matches_across(board, divider) else return "{sides} must share {wanted}."
  if matches.size == divider.count { return "{sides} share {feature_list(matches)}." }
  "{sides} must share {wanted}, but they share {feature_list(matches)}."
}

// A sentence for each clue that the placed buttons break.
pub fn complaints(puzzle: Puzzle, board: Board) -> List<Text> {
  claim result.size
    == puzzle.anchors.count(anchor => is_broken(board, anchor))
      + puzzle.dividers.count(divider => standing(board, divider) == :broken)

  pins = puzzle.anchors.filter(anchor => is_broken(board, anchor))
  numbers = puzzle.dividers.filter(divider => standing(board, divider) == :broken)
  pins.map(it => "{place_name(puzzle, it.at)} needs a button that {predicate(it.trait, true)}.")
    + numbers.map(divider => about_divider(puzzle, board, divider))
}

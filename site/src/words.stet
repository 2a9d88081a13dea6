// What the page calls things.
import ./button { Button, Trait }
import ./puzzle { Puzzle }

pub fn column_name(column: Int) -> Text { "{Char(u8('A' + column))}" }

// Such as "B2", for the second column of the second row.
pub fn place_name(puzzle: Puzzle, at: Size) -> Text {
  "{column_name(at % puzzle.columns)}{at / puzzle.columns + 1}"
}

// Such as "small red round button with two holes".
pub fn button_name(button: Button) -> Text {
  "{button.size.label} {button.color.label} {button.shape.label} button with {button.holes.label}"
}

pub fn note_name(trait: Trait, is_present: Bool) -> Text {
  if is_present { trait.label } else { "not {trait.label}" }
}

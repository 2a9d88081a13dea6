// A puzzle, and what it means to solve one. Compartments are numbered from 0, in reading order.
import ./button { Button, Feature, Trait, shared_count }

// A numbered divider, between the compartments `first` and `second`.
pub data Divider { first: Size, second: Size, count: Int }

// The compartment on the other side, or none if this divider isn't one of the walls of `at`.
pub fn Divider.across_from(self, at: Size) -> Size? {
  if at == @first { @second } else if at == @second { @first } else { none }
}

pub fn Divider.suits(self, a: Button, b: Button) -> Bool { shared_count(a, b) == @count }

// The setter's word that the button in compartment `at` has this trait.
pub data Anchor { at: Size, trait: Trait }

// The tray has one compartment for each button in the handful.
pub data Puzzle {
  columns: Size,
  handful: List<Button>,
  dividers: List<Divider>,
  anchors: List<Anchor>,
} where can_be_drawn(columns, handful, dividers) and anchors.all(it => it.at < handful.size)

// The buttons are all different and fill their rows, and each number has a wall to itself.
pub fn can_be_drawn(columns: Size, handful: [Button], dividers: [Divider]) -> Bool {
  columns > 0
    and handful.size % columns == 0
    and are_all_different(handful)
    and dividers.all(it => it.first < it.second < handful.size and it.is_a_wall(columns))
    and are_on_different_walls(dividers)
}

// Whether `second` is just to the right of `first` in the same row, or just below it.
pub fn Divider.is_a_wall(self, columns: Size) -> Bool {
  require columns > 0 and @first < @second
  claim result
    == ((@first / columns - @second / columns).abs() + (@first % columns - @second % columns).abs()
      == 1)

  (@second - @first == 1 and @second % columns != 0) or @second - @first == columns
}

fn are_on_different_walls(dividers: [Divider]) -> Bool {
  claim result == dividers.all_distinct(it => (it.first, it.second))

  for index, divider in dividers {
    if dividers[..index].any(it => it.first == divider.first and it.second == divider.second) {
      return false
    }
  }

  true
}

pub fn Puzzle.size(self) -> Size { @handful.size }

pub fn Puzzle.compartments(self) -> List<Size> { List.filled_by(@size(), at => at) }

pub fn Puzzle.rows(self) -> Int { @size() / @columns }

pub fn Puzzle.anchored(self, at: Size, feature: Feature) -> Trait? {
  @anchors.first_where(it => it.at == at and it.trait.feature == feature)?.trait
}

// Like `across_from`, but also none for a divider that isn't in this puzzle.
pub fn Puzzle.across(self, at: Size, divider: Divider) -> Size? {
  if @dividers.has(divider) { divider.across_from(at) } else { none }
}

// These are the rules of the game. Every other claim about solving is stated in their terms.
pub spec fn obeys_rules(puzzle: Puzzle, tray: [Button]) -> Bool {
  tray.size == puzzle.handful.size
    and (every button in tray { puzzle.handful.has(button) })
    and (every button in puzzle.handful { tray.has(button) })
    and has_no_repeats(tray)
    and (every anchor in puzzle.anchors { tray[anchor.at].has(anchor.trait) })
    and (every divider in puzzle.dividers {
      shared_count(tray[divider.first], tray[divider.second]) == divider.count
    })
}

pub spec fn has_no_repeats(tray: [Button]) -> Bool {
  every later in 0..tray.size {
    every earlier in 0..later { tray[earlier] != tray[later] }
  }
}

pub fn Puzzle.is_solved_by(self, tray: [Button]) -> Bool {
  claim result == obeys_rules(self, tray)

  tray.size == @size()
    and tray.all(button => @handful.has(button))
    and @handful.all(button => tray.has(button))
    and are_all_different(tray)
    and @anchors.all(anchor => tray[anchor.at].has(anchor.trait))
    and @dividers.all(it => it.suits(tray[it.first], tray[it.second]))
}

fn are_all_different(buttons: [Button]) -> Bool {
  claim result == has_no_repeats(buttons)

  for at, button in buttons {
    if buttons[..at].has(button) { return false }
  }

  true
}

// Sets a puzzle from a seed. It arranges a handful, numbers some dividers, and then anchors just
// enough features for deduction to finish the tray. Of several such drafts, it keeps the best.
import json { Json }
import random { Rng }
import ./board { Board }
import ./button { Button, Feature, shared_count, whole_tin }
import ./counting { outline }
import ./puzzle { Anchor, Divider, Puzzle, can_be_drawn, has_no_repeats }
import ./route { route_to_next_button }
import ./solver { Solved, solve, work_out }

// `numbers` is how many dividers get one, `reach` is the most buttons that a solver has to try
// across a divider, and `patience` is how many notes in a row are a fair price for one button.
pub table Level | label: Str | columns: Size | rows: Size | numbers: Size | reach: Int
    | patience: Int {
  thimble    | "Thimble"    | 3 | 2 | 6  | 0 | 3
  pincushion | "Pincushion" | 3 | 3 | 10 | 0 | 5
  workbasket | "Workbasket" | 4 | 3 | 14 | 2 | 6
  heirloom   | "Heirloom"   | 4 | 4 | 20 | 3 | 8
}

pub Level is Json

pub fn Level.size(self) -> Size { @columns * @rows }

// How many compartments to draft. A large tray is seldom dull, so it needs fewer drafts.
const budget = 96

// Links and saved games hold only a level and a seed, so a change here changes their puzzles.
pub fn set(level: Level, seed: Int) -> Solved {
  claim has_its_shape(result.puzzle, level)

  var rng = random.stream(seed, Int(level))
  drafts = List.filled_by(budget.ceil_div(level.size()), _ => draft(level, edit rng))
  best = drafts.max_by(puzzle => appeal(puzzle, level.patience)) else panic("there are no drafts")
  solve(best, level.reach) else panic("the setter stopped before its puzzle could be solved")
}

spec fn has_its_shape(puzzle: Puzzle, level: Level) -> Bool {
  puzzle.columns == level.columns and puzzle.handful.size == level.columns * level.rows
}

// A tray is dull if dimming gives every button away, and a slog if one takes too many notes.
fn appeal(puzzle: Puzzle, patience: Int) -> Int {
  var board = Board(puzzle.size()), total = 0
  for turn in 0..puzzle.size() {
    route = route_to_next_button(puzzle, board)
    for step in route { step.apply(edit board) }
    notes = route.size - 1
    if notes > patience {
      total -= notes - patience
    } else if notes > 0 {
      total += if turn == 0 { 3 } else { 2 }
    }
  }

  total
}

fn draft(level: Level, edit rng: Rng) -> Puzzle {
  claim has_its_shape(result, level)

  answer = arrange(level, edit rng)
  (handful, dividers) = spill_and_number(level, answer, edit rng)
  var puzzle = Puzzle { columns: level.columns, handful, dividers, anchors: [] }
  anchor_until_solvable(edit puzzle, answer, level.reach, edit rng)
  drop_spare_anchors(edit puzzle, level.reach)
  puzzle
}

// Spills the buttons, and chooses the dividers that get a number.
fn spill_and_number(
  level: Level,
  answer: [Button],
  edit rng: Rng,
) -> (List<Button>, List<Divider>) {
  proved require answer.size == level.size() and has_no_repeats(answer)
  claim result.0.size == level.size() and can_be_drawn(level.columns, result.0, result.1)

  handful = rng.sample(answer, answer.size)
  dividers = rng.sample(all_dividers(level.columns, answer), level.numbers)
  (handful, dividers.sorted_by(it => (it.first, it.second)))
}

const buttons_tried = 4

// Chance alone gives mostly 1s and 2s, which say little. So each compartment gets the best of a
// few.
fn arrange(level: Level, edit rng: Rng) -> List<Button> {
  claim result.size == level.size() and has_no_repeats(result)

  var tray = List<Button>()
  for at in 0..level.size() {
    neighbors = earlier_neighbors(level.columns, at).map(it => tray[it])
    choices = rng.sample(whole_tin.filter(it => can_join(tray, it, level)), buttons_tried)
    best = choices.max_by(choice => neighbors.sum(it => interest(shared_count(choice, it))))
    tray.push(best else panic("the tin ran out of buttons"))
  }

  tray
}

// No color may take much more than its quarter, so that a handful looks like a mixed tin.
fn can_join(tray: [Button], button: Button, level: Level) -> Bool {
  not tray.has(button) and tray.count(it => it.color == button.color) <= level.size() / 4
}

table interest(count: Int) -> Int {
  3    => 3
  0    => 2
  else => 0
}

// The compartments to the left and above.
fn earlier_neighbors(columns: Size, at: Size) -> List<Size> {
  var neighbors = List<Size>()
  if at % columns > 0 { neighbors.push(at - 1) }
  if at >= columns { neighbors.push(at - columns) }
  neighbors
}

fn all_dividers(columns: Size, tray: [Button]) -> List<Divider> {
  require columns > 0
  claim every it in result { it.first < it.second < tray.size and it.is_a_wall(columns) }
  claim result.all_distinct(it => (it.first, it.second))

  var dividers = List<Divider>()
  for second, button in tray {
    for first in earlier_neighbors(columns, second) {
      dividers.push(Divider { first, second, count: shared_count(tray[first], button) })
    }
  }

  dividers
}

// This ends, since each anchor settles a feature, and four of them name a button.
fn anchor_until_solvable(edit puzzle: Puzzle, answer: [Button], reach: Int, edit rng: Rng) {
  var board = Board(puzzle.size())
  loop {
    work_out(puzzle, edit board, reach)
    var open = open_features(puzzle, board, answer)
    rng.shuffle(edit open)

    // Spreading the anchors out keeps any one button from being given away.
    anchor = open.min_by(it => puzzle.anchors.count(other => other.at == it.at)) else return

    // allow(slow-guard): a tray has only a few anchors.
    puzzle.anchors.push(anchor)
  }
}

// An anchor for each feature that the board leaves in doubt.
fn open_features(puzzle: Puzzle, board: Board, answer: [Button]) -> List<Anchor> {
  var open = List<Anchor>()
  for at, button in answer {
    so_far = outline(puzzle, board, at)
    for feature in Feature.all {
      if so_far.settled(feature) is none { open.push(Anchor { at, trait: button.get(feature) }) }
    }
  }

  open
}

// A later anchor often does an earlier one's work as well as its own.
fn drop_spare_anchors(edit puzzle: Puzzle, reach: Int) {
  for anchor in copy puzzle.anchors {
    leaner = Puzzle { ..puzzle, anchors: puzzle.anchors.filter(it => it != anchor) }
    if solve(leaner, reach) is not none { puzzle = leaner }
  }
}

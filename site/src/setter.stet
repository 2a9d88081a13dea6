// Sets a puzzle from a seed. It arranges a handful, numbers some dividers, and then anchors just
// enough features for deduction to finish the tray.
import random { Rng }
import ./board { Board }
import ./button { Button, Feature, shared_count, whole_tin }
import ./counting { outline }
import ./puzzle { Anchor, Divider, Puzzle }
import ./solver { Solved, solve, work_out }

// `numbers` is how many dividers get one, and `reach` is how far a solver may have to look ahead.
pub table Level | label: Str   | columns: Size | rows: Size | numbers: Size | reach: Int {
  thimble       | "Thimble"    | 3             | 2          | 6             | 0
  pincushion    | "Pincushion" | 3             | 3          | 10            | 0
  workbasket    | "Workbasket" | 4             | 3          | 14            | 2
  heirloom      | "Heirloom"   | 4             | 4          | 20            | 4
}

pub fn Level.size(self) -> Size { @columns * @rows }

pub fn set(level: Level, seed: Int) -> Solved {
  var rng = random.stream(seed, Int(level))
  answer = arrange(level, edit rng)
  var puzzle = Puzzle {
    columns: level.columns,
    handful: rng.sample(answer, answer.size),
    dividers: rng.sample(all_dividers(level.columns, answer), level.numbers)
      .sorted_by(it => (it.first, it.second)),
    anchors: [],
  }

  anchor_until_solvable(edit puzzle, answer, level.reach, edit rng)
  drop_spare_anchors(edit puzzle, level.reach)
  solve(puzzle, level.reach) else panic("the setter stopped before its puzzle could be solved")
}

const buttons_tried = 4

// Chance alone gives mostly 1s and 2s, which say little. So each compartment gets the best of a
// few.
fn arrange(level: Level, edit rng: Rng) -> List<Button> {
  var tray = List<Button>()
  for at in 0..level.size() {
    neighbors = earlier_neighbors(level.columns, at).map(it => tray[it])
    choices = rng.sample(whole_tin.filter(it => not tray.has(it)), buttons_tried)
    best = choices.max_by(choice => neighbors.sum(it => interest(shared_count(choice, it))))
    tray.push(best else panic("the tin ran out of buttons"))
  }

  tray
}

table interest(count: Int) -> Int {
  3    => 3
  0    => 2
  else => 0
}

// The compartments to the left and above.
fn earlier_neighbors(columns: Size, at: Size) -> List<Size> {
  var neighbors = List<Size>()
  if at % columns > 0 { neighbors.push(at - 1) }
  if at >= columns { neighbors.push(at - columns) }
  neighbors
}

fn all_dividers(columns: Size, tray: [Button]) -> List<Divider> {
  var dividers = List<Divider>()
  for second, button in tray {
    for first in earlier_neighbors(columns, second) {
      dividers.push(Divider { first, second, count: shared_count(tray[first], button) })
    }
  }

  dividers
}

// This ends, since each anchor settles a feature, and four of them name a button.
fn anchor_until_solvable(edit puzzle: Puzzle, answer: [Button], reach: Int, edit rng: Rng) {
  var board = Board(puzzle.size())
  loop {
    work_out(puzzle, edit board, reach)
    var open = open_features(puzzle, board, answer)
    rng.shuffle(edit open)

    // Spreading the anchors out keeps any one button from being given away.
    anchor = open.min_by(it => puzzle.anchors.count(other => other.at == it.at)) else return
    puzzle.anchors.push(anchor)
  }
}

// An anchor for each feature that the board leaves in doubt.
fn open_features(puzzle: Puzzle, board: Board, answer: [Button]) -> List<Anchor> {
  var open = List<Anchor>()
  for at, button in answer {
    so_far = outline(puzzle, board, at)
    for feature in Feature.all {
      if so_far.settled(feature) is none { open.push(Anchor { at, trait: button.get(feature) }) }
    }
  }

  open
}

// A later anchor often does an earlier one's work as well as its own.
fn drop_spare_anchors(edit puzzle: Puzzle, reach: Int) {
  for anchor in copy puzzle.anchors {
    leaner = Puzzle { ..puzzle, anchors: puzzle.anchors.filter(it => it != anchor) }
    if solve(leaner, reach) is not none { puzzle = leaner }
  }
}

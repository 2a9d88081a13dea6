import ./button { Trait }
import ./fitting

// Counts the solutions that begin with `tray`, by trying every button everywhere. It shares nothing
// with the solver, and counts matches in its own way.
fn count_solutions(puzzle: Puzzle, edit tray: List<Button>) -> Int {
  at = tray.size
  if at == puzzle.handful.size { return 1 }
  var total = 0
  for button in puzzle.handful {
    if tray.has(button) { continue }
    traits = traits_of(button)
    if puzzle.anchors.any(it => it.at == at and not traits.has(it.trait)) { continue }
    if puzzle.dividers.any(
      it => it.second == at
        and traits_of(tray[it.first]).count(trait => traits.has(trait)) != it.count
    ) {
      continue
    }

    tray.push(button)
    total += count_solutions(puzzle, edit tray)
    _ = tray.pop()
  }

  total
}

fn traits_of(button: Button) -> List<Trait> {
  [button.color, button.shape, button.size, button.holes]
}

test "a search of every arrangement finds just one that works" {
  puzzle = set(each(Level.all), each(0..12)).puzzle
  var tray = List<Button>()
  expect count_solutions(puzzle, edit tray) == 1
}

test "any seed gives a tray of the right size, with different buttons" (level: Level, seed: Int) {
  set_time_limit(5m)
  puzzle = set(level, seed).puzzle
  expect (puzzle.columns, puzzle.rows()) == (level.columns, level.rows)
  expect Set.of(puzzle.handful).size == level.size()
  expect Set.of(puzzle.dividers.map(it => (it.first, it.second))).size == level.numbers
}

test "numbers go only between compartments that touch" {
  expect all_dividers(3, whole_tin[..6]).map(it => (it.first, it.second))
    == [(0, 1), (1, 2), (0, 3), (3, 4), (1, 4), (4, 5), (2, 5)]
}

test "no anchor can be left out" {
  level = each(Level.all)
  puzzle = set(level, each(0..6)).puzzle
  for anchor in puzzle.anchors {
    leaner = Puzzle { ..puzzle, anchors: puzzle.anchors.filter(it => it != anchor) }
    expect solve(leaner, level.reach) is none
  }
}

test "dimming alone never finishes these trays" {
  puzzle = set(each(Level.all), each(0..6)).puzzle
  var board = Board(puzzle.size())
  for _ in 0..puzzle.size() {
    for at in 0..puzzle.size() {
      if fitting.shortlist(puzzle, board, at) is [only] { board.place(at, only) }
    }
  }

  expect board.full_tray() is none
}

test "a seed keeps its puzzle, since links and saved games rely on that" {
  anchors = set(:heirloom, 20270108).puzzle.anchors
  expect anchors.map(it => "{it.at} {it.trait.label}").join(", ")
    == "3 three holes, 1 two holes, 9 round, 0 round, 7 green"
}

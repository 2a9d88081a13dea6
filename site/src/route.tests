import ./samples { sample, tile }
import ./setter { Level }

test "a button that can be placed at once needs no notes" {
  expect route_to_next_button(sample, Board(4))
    == [Step { at: 3, reason: :spill, finding: :button(tile) }]
}

test "a route is features and then a button, and can't do without any of its steps" {
  puzzle = setter.set(each(Level.all), each(0..5)).puzzle
  route = route_to_next_button(puzzle, Board(puzzle.size()))
  expect route.find_where(step => step.finding is :button(_)) == route.size - 1

  var board = Board(puzzle.size())
  expect can_replay(puzzle, edit board, route)
  for skipped in 0..route.size - 1 {
    board = Board(puzzle.size())
    expect not can_replay(puzzle, edit board, route[..skipped] + route[skipped + 1..])
  }
}

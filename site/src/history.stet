// Undo's history, which is kept for each handful until a reload. Each step through it returns the
// position that's to be saved, or none if there's nothing to do.
import extra/undo { History }
import ./deals
import ./play
import ./shelf { Deal }
import ./trial { Position }

// A history leads back from one position. If another tab has changed that, Undo would erase its
// move.
data Trail { position: Position, history: History<Position> }

var trails = Map<Deal, Trail>()

live current: History<Position> = if @trails.get(deals.current) is some(trail)
    and trail.position == play.position {
  trail.history
} else {
  History<Position>.new()
}

pub live can_undo = @current.can_undo()
pub live can_redo = @current.can_redo()

pub fn record(make_change: fn(edit Position)) -> Position? {
  var changed = copy play.position, steps = copy @current
  steps.change(edit changed, make_change)
  if changed != play.position { arrive_at(changed, steps) } else { none }
}

pub fn step_back() -> Position? {
  var earlier = copy play.position, steps = copy @current
  if steps.undo(edit earlier) { arrive_at(earlier, steps) } else { none }
}

pub fn step_forward() -> Position? {
  var later = copy play.position, steps = copy @current
  if steps.redo(edit later) { arrive_at(later, steps) } else { none }
}

fn arrive_at(position: Position, history: History<Position>) -> Position {
  @trails[deals.current] = Trail { position, history }
  position
}

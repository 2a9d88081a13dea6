// The tray, with its compartments and its numbered dividers.
import ./pictures { TraitPicture }
import ./play
import ./puzzle { Divider }
import ./words { column_name, place_name }

pub view Tray() {
  puzzle = play.puzzle
  <div class="tray" role="group" aria-label="Tray" style.--columns={puzzle.columns} style.--rows={puzzle.rows()}>
    <div class="letters" aria-hidden="true">
      for column in 0..puzzle.columns { <span>{column_name(column)}</span> }
    </div>
    <div class="numerals" aria-hidden="true">
      for row in 1..=puzzle.rows() { <span>"{row}"</span> }
    </div>
    <div class="compartments">
      for at in 0..puzzle.size() { <Compartment at={at}/> }
      for divider in puzzle.dividers key (divider.first, divider.second) { <Number divider={divider}/> }
    </div>
  </div>
}

view Compartment(at: Size) {
  <button class="compartment plain" id="compartment-{at}" aria-label={place_name(play.puzzle, at)}>
    for anchor in play.puzzle.anchors if anchor.at == at key anchor.trait {
      <span class="anchor corner-{anchor.trait.feature.name}" data-trait={anchor.trait.label}>
        <TraitPicture trait={anchor.trait}/>
      </span>
    }
  </button>
}

view Number(divider: Divider) {
  // A number sits halfway between the centers of its two compartments.
  columns = play.puzzle.columns
  x = F64(divider.first % columns + divider.second % columns + 1) / 2.0
  y = F64(divider.first / columns + divider.second / columns + 1) / 2.0
  <span class="count" style.--x={x} style.--y={y}>"{divider.count}"</span>
}

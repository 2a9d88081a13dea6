// The tray, with its compartments and its numbered dividers.
import ./advice
import ./checking { standing }
import ./choice
import ./deals
import ./dimming
import ./hand
import ./keys
import ./marks { Marks }
import ./moves
import ./pictures { ButtonPicture }
import ./play
import ./puzzle { Divider }
import ./words { about_divider, button_name, column_name, note_name, place_name, with_tacking }

pub view Tray() {
  puzzle = play.puzzle

  <div
    class="tray"
    class.trying={play.is_trying}
    role="group"
    aria-label="Tray"
    style.--columns={puzzle.columns}
    style.--rows={puzzle.rows()}
  >
    <div class="letters" aria-hidden="true">
      for column in 0..puzzle.columns { <span>{column_name(column)}</span> }
    </div>
    <div class="numerals" aria-hidden="true">
      for row in 1..=puzzle.rows() { <span>"{row}"</span> }
    </div>
    <div class="labels">
      <p class="plate">{deals.name(deals.current)}</p>
      <div aria-live="polite">
        if play.is_trying { <p class="ribbon">"Trying an idea"</p> }
      </div>
    </div>
    <div class="compartments" id="compartments">
      for at in 0..puzzle.size() { <Compartment at={at}/> }
      for divider in puzzle.dividers key (divider.first, divider.second) {
        <Number divider={divider}/>
      }
    </div>
  </div>
}

view Compartment(at: Size) {
  occupant = play.board.placed[at]

  <button
    class="compartment plain"
    class.filled={occupant is not none}
    class.welcoming={hand.held is some(button) and dimming.homes_for(button).has(at)}
    class.hinted={advice.hint?.at() == at or advice.divider?.across_from(at) is not none}
    class.target={hand.target == at}
    id="compartment-{at}"
    aria-label={describe(at)}
    aria-pressed={choice.compartment == at}
    disabled={play.is_won}
    on.pointerdown={if occupant is some(button) { hand.press(button, event) }}
    tabindex={if keys.cursor == at { 0 } else { -1 }}
    on.focus={keys.note_focus(at)}
    on.click={moves.press_compartment(at)}
  >
    if occupant is some(button) {
      <span class="occupant" class.lifted={hand.carried == button} key={button} style.--index={at}>
        <ButtonPicture
          button={button}
          is_sewn={play.is_won}
          is_tacked={play.position.has_tacked_button(at)}
        />
      </span>
    }
    if not play.is_won { <Marks at={at}/> }
  </button>
}

// All that a compartment shows, for a screen reader.
fn describe(at: Size) -> Text {
  (puzzle, position) = (play.puzzle, play.position)
  occupant = play.board.placed[at].map(button => button_name(button)) else "empty"
  tacking: List<Text> = if position.has_tacked_button(at) { ["tacked in"] } else { [] }
  pins = puzzle.anchors.filter(it => it.at == at).map(it => "pinned {it.trait.label}")
  notes = play.board.notes.filter(it => it.at == at).map(it => {
    with_tacking("noted {note_name(it.trait, it.is_present)}", position.has_tacked_note(it))
  })

  crosses = play.board.crosses.filter(it => it.at == at).map(it => {
    with_tacking("crossed out {button_name(it.button)}", position.has_tacked_cross(it))
  })

  numbers = puzzle.dividers.filter_map(divider => {
    "shares {divider.count} with {place_name(puzzle, try divider.across_from(at))}"
  })

  ([place_name(puzzle, at), occupant] + tacking + pins + notes + crosses + numbers).join(", ")
}

view Number(divider: Divider) {
  // A number sits halfway between the centers of its two compartments.
  columns = play.puzzle.columns
  x = F64(divider.first % columns + divider.second % columns + 1) / 2.0
  y = F64(divider.first / columns + divider.second / columns + 1) / 2.0

  <span
    class="count count-{standing(play.board, divider).name}"
    class.hinted={advice.divider == divider}
    id="number-{divider.first}-{divider.second}"
    tabindex="-1"
    style.--x={x}
    style.--y={y}
    data-tip={about_divider(play.puzzle, play.board, divider)}
  >
    "{divider.count}"
  </span>
}

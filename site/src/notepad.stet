// The pad on which a player notes features of the chosen compartment, or starts crossing out.
import icons { Icon }
import ./board { Note }
import ./button { Feature, Trait }
import ./choice
import ./moves
import ./pictures { TraitPicture }
import ./play
import ./words { place_name, with_tacking }

pub view Notepad() {
  <section class="notepad slip" aria-label="Notes">
    <header>
      if choice.compartment is some(at) {
        <h2>"Notes for {place_name(play.puzzle, at)}"</h2>
        <small>"Once for yes, twice for no"</small>
      } else {
        <h2>"Notes"</h2>
        <small>"Choose a compartment first"</small>
      }
      <button
        class="crosser plain"
        aria-pressed={choice.is_crossing}
        disabled={not choice.can_cross}
        on.click={choice.toggle_crossing()}
      >
        <Icon name={icons.x}/>
        "Cross out"
      </button>
    </header>
    <div class="features">
      for feature in Feature.all {
        <div class="feature" role="group" aria-label={feature.name}>
          for trait in feature.traits() { <Chip trait={trait}/> }
        </div>
      }
    </div>
  </section>
}

view Chip(trait: Trait) {
  <button
    class="chip plain chip-{state_of(trait).name}"
    class.tacked={is_tacked(trait)}
    disabled={not moves.can_note(trait.feature)}
    aria-description={state_of(trait).label.map(it => with_tacking(it, is_tacked(trait)))}
    on.click={moves.cycle_note(trait)}
    on.contextmenu.prevent={moves.toggle_no(trait)}
  >
    <span class="glyph"><TraitPicture trait={trait}/></span>
    {trait.label}
  </button>
}

table ChipState | label: Str? {
  blank         | none
  pinned        | "pinned"
  yes           | "noted"
  no            | "crossed out"
}

fn state_of(trait: Trait) -> ChipState {
  at = choice.compartment else return :blank
  if play.puzzle.anchored(at, trait.feature) == trait { return :pinned }
  is_present = play.board.noted(at, trait) else return :blank
  if is_present { :yes } else { :no }
}

fn is_tacked(trait: Trait) -> Bool {
  at = choice.compartment else return false
  is_present = play.board.noted(at, trait) else return false
  play.position.has_tacked_note(Note { at, trait, is_present })
}

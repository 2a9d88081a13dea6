// The pins and pencil notes in the corners of a compartment, and the crosses in its middle.
import ./button { Feature, Trait }
import ./counting { outline }
import ./pictures { CrossPicture, TraitPicture }
import ./play
import ./words { note_name }

pub view Marks(at: Size) {
  occupant = play.board.placed[at]
  crosses = play.board.crosses.filter(cross => cross.at == at)

  <span class="marks" class.making-room={not crosses.is_empty()} class.pushed-aside={occupant is not none}>
    if occupant is some(button) {
      // A button covers every cross but its own.
      if crosses.any(cross => cross.button == button) {
        <span class="defied clashing"><CrossPicture/></span>
      }
    } else if not crosses.is_empty() {
      <span class="crosses">
        <span class="cross-count"><span class="stitch"><CrossPicture/></span>"{crosses.size}"</span>
      </span>
    }
    for feature in Feature.all { <Corner at={at} feature={feature}/> }
  </span>
}

view Corner(at: Size, feature: Feature) {
  occupant = play.board.placed[at]
  notes = play.board.notes.filter(note => note.at == at and note.trait.feature == feature)

  <span class="corner corner-{feature.name}">
    if play.puzzle.anchored(at, feature) is some(trait) {
      <span
        class="anchor"
        class.clashing={occupant?.has(trait) == false}
        data-tip="Pinned: {trait.label}"
      >
        <TraitPicture trait={trait}/>
      </span>
    } else if occupant is some(button) {
      // A button covers the notes that it agrees with.
      if notes.first_where(note => not note.is_true_of(button)) is some(note) {
        <span class="uncovered clashing">
          <Pencil trait={note.trait} is_present={note.is_present}/>
        </span>
      }
    } else if outline(play.puzzle, play.board, at).settled(feature) is some(trait) {
      <Pencil trait={trait} is_present={true}/>
    } else {
      <span class="crossings" class.several={notes.size > 1}>
        for note in notes key note.trait {
          <Pencil trait={note.trait} is_present={note.is_present}/>
        }
      </span>
    }
  </span>
}

view Pencil(trait: Trait, is_present: Bool) {
  <span class="note" class.crossed={not is_present} data-tip={note_name(trait, is_present)}>
    <TraitPicture trait={trait}/>
  </span>
}

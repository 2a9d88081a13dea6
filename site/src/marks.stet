// The pins and pencil notes in the corners of a compartment, and the crosses in its middle.
import ./board { Note }
import ./button { Feature, Trait }
import ./counting { outline }
import ./pictures { CrossPicture, TraitPicture }
import ./play
import ./words { note_name }

pub view Marks(at: Size) {
  occupant = play.board.placed[at]
  crosses = play.board.crosses.filter(cross => cross.at == at)

  <span
    class="marks"
    class.making-room={not crosses.is_empty()}
    class.pushed-aside={occupant is not none}
  >
    if occupant is some(button) {
      // A button covers every cross but its own.
      if crosses.first_where(cross => cross.button == button) is some(cross) {
        <span class="defied clashing" class.tacked={play.position.has_tacked_cross(cross)}>
          <CrossPicture/>
        </span>
      }
    } else if not crosses.is_empty() {
      tacked = crosses.count(cross => play.position.has_tacked_cross(cross))
      <span class="crosses">
        if tacked < crosses.size {
          <CrossCount count={crosses.size - tacked} is_tacked={false}/>
        }
        if tacked > 0 { <CrossCount count={tacked} is_tacked={true}/> }
      </span>
    }
    for feature in Feature.all { <Corner at={at} feature={feature}/> }
  </span>
}

view CrossCount(count: Int, is_tacked: Bool) {
  <span class="cross-count" class.tacked={is_tacked}>
    <span class="stitch"><CrossPicture/></span>
    "{count}"
  </span>
}

view Corner(at: Size, feature: Feature) {
  occupant = play.board.placed[at]
  notes = play.board.notes.filter(note => note.at == at and note.trait.feature == feature)

  <span class="corner corner-{feature.name}">
    if play.puzzle.anchored(at, feature) is some(trait) {
      <span
        class="anchor"
        class.clashing={occupant?.has(trait) == false}
        data-tip="Pinned: {trait.label}"
      >
        <TraitPicture trait={trait}/>
      </span>
    } else if occupant is some(button) {
      // A button covers the notes that it agrees with.
      if notes.first_where(note => not note.is_true_of(button)) is some(note) {
        <span class="uncovered clashing">
          <Pencil note={note} is_tacked={play.position.has_tacked_note(note)}/>
        </span>
      }
    } else if outline(play.puzzle, play.board, at).settled(feature) is some(trait) {
      // The trait was either noted, or is all that the notes leave.
      shown = Note { at, trait, is_present: true }
      grounds: List<Note> = if notes.has(shown) { [shown] } else { notes }
      <Pencil note={shown} is_tacked={grounds.any(note => play.position.has_tacked_note(note))}/>
    } else {
      <span class="struck-notes" class.several={notes.size > 1}>
        for note in notes key note.trait {
          <Pencil note={note} is_tacked={play.position.has_tacked_note(note)}/>
        }
      </span>
    }
  </span>
}

view Pencil(note: Note, is_tacked: Bool) {
  <span
    class="note"
    class.struck={not note.is_present}
    class.tacked={is_tacked}
    data-tip={note_name(note.trait, note.is_present)}
  >
    <TraitPicture trait={note.trait}/>
  </span>
}

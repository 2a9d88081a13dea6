// What a player has done to a tray: the buttons that they've placed, and the notes and crosses
// that they've made.
import json { Json }
import ./button { Button, Trait, whole_tin }

// Says that the button in compartment `at` has this trait, or that it hasn't.
pub data Note { at: Size, trait: Trait, is_present: Bool }
pub Note is Json

pub fn Note.is_true_of(self, button: Button) -> Bool { button.has(@trait) == @is_present }

// Says that this button doesn't go in compartment `at`.
pub data Cross { at: Size, button: Button }

// A tray can have 256 crosses. With their buttons spelled out, a full shelf of them wouldn't fit
// the browser's storage, so each is saved as its compartment and its button's place in the tin.
pub Cross is StandIn {
  fn stand_in(self) -> (Size, Size) {
    (@at, whole_tin.find(@button) else panic("the tin has every kind of button"))
  }

  fn from_stand_in(take saved: (Size, Size)) -> Cross? {
    Cross { at: saved.0, button: try whole_tin.get(saved.1) }
  }
}

pub type Board {
  pub readonly placed: List<Button?>,
  pub readonly notes: List<Note>,
  pub readonly crosses: List<Cross> = [],
}
  // No button is ever in two compartments.
  // allow(slow-guard): a tray has at most 16 compartments.
  claim every later in 0..@placed.size {
    every earlier in 0..later {
      @placed[earlier] is none or @placed[earlier] != @placed[later]
    }
  }
  claim every note in @notes { note.at < @placed.size }
  // A compartment has at most one note about each trait.
  // allow(slow-guard): a tray has room for at most 192 notes.
  claim every later in 0..@notes.size {
    every earlier in 0..later {
      @notes[earlier].at != @notes[later].at or @notes[earlier].trait != @notes[later].trait
    }
  }
  claim every cross in @crosses { cross.at < @placed.size }

// A board with no crosses is saved just as it was before there were any.
pub Board is Json { omits_defaults = true }

pub fn Board.new(size: Size) -> Board {
  claim result.placed.size == size and result.is_blank()

  Board { placed: List.filled(size, none), notes: [] }
}

pub fn Board.is_blank(self) -> Bool {
  @notes.is_empty() and @crosses.is_empty() and @placed.all(it => it is none)
}

// The buttons in order, or none while a compartment is empty.
pub fn Board.full_tray(self) -> List<Button>? {
  claim (result is none) == @placed.any(it => it is none)
  claim if result is some(tray) {
    tray.size == @placed.size and every at, button in tray { @placed[at] == some(button) }
  }

  var tray = List<Button>()
  for occupant in @placed { tray.push(try occupant) }
  tray
}

// Whether everything on the board is true of this tray.
pub spec fn agrees(board: Board, tray: [Button]) -> Bool {
  board.placed.size == tray.size
    and (every at in 0..tray.size {
      board.placed[at] is none or board.placed[at] == some(tray[at])
    })
    and (every note in board.notes { note.is_true_of(tray[note.at]) })
    and (every cross in board.crosses { cross.button != tray[cross.at] })
}

pub fn Board.occupant(self, at: Size) -> Button? {
  claim result == if at < @placed.size { @placed[at] } else { none }

  try @placed.get(at)
}

pub fn Board.home_of(self, button: Button) -> Size? { @placed.find(button) }

// A button that's already in the tray changes places with whatever is at `at`. One from the spill
// sends that back to the spill.
pub fn Board.place(edit self, at: Size, button: Button) {
  require at < @placed.size
  claim @placed.size == old @placed.size and @notes == old @notes and @crosses == old @crosses
  claim @placed[at] == some(button)
  claim every other, was in old @placed {
    if other != at {
      @placed[other] == if was == some(button) { old @placed[at] } else { was }
    }
  }

  if @home_of(button) is some(home) { @placed.swap(home, at) } else { @placed[at] = button }
}

pub fn Board.put_back(edit self, at: Size) {
  require at < @placed.size
  claim @placed == (old @placed).with_item_at(at, none)
  claim @notes == old @notes and @crosses == old @crosses

  @placed[at] = none
}

// Returns true for a trait that's noted as present, and false for one that's noted as absent.
pub fn Board.noted(self, at: Size, trait: Trait) -> Bool? {
  claim every is_present: Bool {
    (result == is_present) == @notes.has(Note { at, trait, is_present })
  }

  @notes.first_where(note => note.at == at and note.trait == trait)?.is_present
}

// "Red" contradicts "blue" and "not red", if they're in the same compartment.
pub spec fn contradicts(a: Note, b: Note) -> Bool {
  a.at == b.at
    and if a.trait == b.trait {
      a.is_present != b.is_present
    } else {
      a.is_present and b.is_present and a.trait.feature == b.trait.feature
    }
}

// A note replaces any that it contradicts.
pub fn Board.write(edit self, note: Note) {
  require note.at < @placed.size
  claim @placed == old @placed and @crosses == old @crosses and @notes.has(note)
  claim every kept in @notes { kept == note or (old @notes).has(kept) }
  claim every other in old @notes { @notes.has(other) == not contradicts(note, other) }

  // A note is never lost if one button could bear out both it and the new one.
  claim every button: Button {
    every other in old @notes {
      if note.is_true_of(button) and other.is_true_of(button) { @notes.has(other) }
    }
  }

  @notes.retain(other => not replaces(note, other))
  @notes.push(note)
}

fn replaces(note: Note, other: Note) -> Bool {
  are_rivals = note.is_present and other.is_present and note.trait.feature == other.trait.feature
  note.at == other.at and (note.trait == other.trait or are_rivals)
}

pub fn Board.rub_out(edit self, at: Size, trait: Trait) {
  claim @placed == old @placed and @crosses == old @crosses and @noted(at, trait) is none
  claim every note: Note {
    if note.at != at or note.trait != trait { @notes.has(note) == (old @notes).has(note) }
  }

  @notes.retain(note => note.at != at or note.trait != trait)
}

pub fn Board.cross_out(edit self, cross: Cross) {
  require cross.at < @placed.size
  claim @placed == old @placed and @notes == old @notes
  claim @crosses == if (old @crosses).has(cross) { old @crosses } else { old @crosses + [cross] }

  if not @crosses.has(cross) { @crosses.push(cross) }
}

pub fn Board.take_off(edit self, cross: Cross) {
  claim @placed == old @placed and @notes == old @notes
  claim every other: Cross {
    @crosses.has(other) == (other != cross and (old @crosses).has(other))
  }

  @crosses.retain(other => other != cross)
}

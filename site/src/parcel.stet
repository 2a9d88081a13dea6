// Packs a board into the text that a link carries, and unpacks it.
//
// A parcel has one bit for each mark that could be made in its puzzle, four to a hex digit, and
// then a checksum. Links that have been sent depend on the order of the marks, so it can't change.
import crc
import ./board { Board, Cross, Note, contradicts }
import ./button { Button, Trait }
import ./checking { is_won }
import ./puzzle { Puzzle }
import ./shelf { Deal }
import ./solver { Solved }

// A player has only the handful's buttons, can't note a feature that's pinned, and can't have a
// cross twice or two notes that contradict each other. Board's own claims say the rest.
spec fn could_be_played(puzzle: Puzzle, board: Board) -> Bool {
  board.placed.size == puzzle.size()
    and (every occupant in board.placed {
      if occupant is some(button) { puzzle.handful.has(button) }
    })
    and (every note in board.notes { not is_pinned(puzzle, note) })
    and (every a in board.notes {
      every b in board.notes { not contradicts(a, b) }
    })
    and (every cross in board.crosses { puzzle.handful.has(cross.button) })
    and board.crosses.all_distinct(cross => cross)
}

spec fn is_pinned(puzzle: Puzzle, note: Note) -> Bool {
  any anchor in puzzle.anchors {
    anchor.at == note.at and anchor.trait.feature == note.trait.feature
  }
}

spec fn hold_the_same(a: Board, b: Board) -> Bool {
  a.placed == b.placed
    and (every note: Note { a.notes.has(note) == b.notes.has(note) })
    and (every cross: Cross { a.crosses.has(cross) == b.crosses.has(cross) })
}

// One thing that a player has put in the tray.
type Mark = button(at: Size, button: Button) | note(Note) | cross(Cross)

fn Mark.is_on(self, board: Board) -> Bool {
  match self {
    :button(at, button) => board.occupant(at) == button
    :note(note) => board.notes.has(note)
    :cross(cross) => board.crosses.has(cross)
  }
}

spec fn Mark.at(self) -> Size {
  match self {
    :button(at, _) => at
    :note(note) => note.at
    :cross(cross) => cross.at
  }
}

spec fn Mark.suits(self, puzzle: Puzzle) -> Bool {
  match self {
    :button(_, button) => puzzle.handful.has(button)
    :note(note) => not is_pinned(puzzle, note)
    :cross(cross) => puzzle.handful.has(cross.button)
  }
}

fn possible_marks(puzzle: Puzzle) -> List<Mark> {
  claim every mark: Mark {
    result.has(mark) == (mark.at() < puzzle.size() and mark.suits(puzzle))
  }

  claim if puzzle.size() <= 16 { result.size <= 16 * 56 }

  var marks = List<Mark>()
  for at in 0..puzzle.size() {
    invariant if puzzle.size() <= 16 { marks.size <= at * 56 }

    marks.extend(possible_marks_at(puzzle, at))
  }

  marks
}

fn possible_marks_at(puzzle: Puzzle, at: Size) -> List<Mark> {
  claim every mark: Mark { result.has(mark) == (mark.at() == at and mark.suits(puzzle)) }
  claim result.size <= 2 * puzzle.size() + 24

  var marks = List<Mark>()
  for index, button in puzzle.handful {
    invariant every mark: Mark {
      marks.has(mark)
        == (mark.at() == at and match mark {
          :button(_, it) => puzzle.handful[..index].has(it)
          :note(_) => false
          :cross(it) => puzzle.handful[..index].has(it.button)
        })
    }

    marks.push(:button(at, button))
    marks.push(:cross(Cross { at, button }))
  }

  for index, trait in Trait.all {
    invariant every mark: Mark {
      marks.has(mark)
        == (mark.at() == at
          and mark.suits(puzzle)
          and if mark is :note(it) { Int(it.trait) < index })
    }

    if puzzle.anchored(at, trait.feature) is not none { continue }
    marks.push(:note(Note { at, trait, is_present: true }))
    marks.push(:note(Note { at, trait, is_present: false }))
  }

  marks
}

pub fn can_send(solved: Solved, board: Board) -> Bool {
  spec things = board.placed.count(it => it is not none) + board.notes.size + board.crosses.size
  claim result == (things > 0 and not is_won(solved, board))

  not board.is_blank() and not is_won(solved, board)
}

// Whether two boards have the same buttons, notes and crosses, in whatever order they were made.
pub fn are_alike(puzzle: Puzzle, a: Board, b: Board) -> Bool {
  claim if could_be_played(puzzle, a) and could_be_played(puzzle, b) {
    result == hold_the_same(a, b)
  }

  is_alike = bits(puzzle, a) == bits(puzzle, b)
  proof bits_tell_boards_apart(puzzle, a, b)
  is_alike
}

proof fn bits_tell_boards_apart(puzzle: Puzzle, a: Board, b: Board) {
  claim if could_be_played(puzzle, a) and could_be_played(puzzle, b) {
    (bits(puzzle, a) == bits(puzzle, b)) == hold_the_same(a, b)
  }

  if could_be_played(puzzle, a)
      and could_be_played(puzzle, b)
      and bits(puzzle, a) == bits(puzzle, b) {
    marks_tell_boards_apart(a, b)
  }
}

proof fn marks_tell_boards_apart(a: Board, b: Board) {
  require a.placed.size == b.placed.size and every mark: Mark { mark.is_on(a) == mark.is_on(b) }
  claim hold_the_same(a, b)

  prove every at in 0..a.placed.size {
    every button: Button {
      Mark.button(at, button).is_on(a) == Mark.button(at, button).is_on(b)
    }
  }

  prove every note: Note { Mark.note(note).is_on(a) == Mark.note(note).is_on(b) }
  prove every cross: Cross { Mark.cross(cross).is_on(a) == Mark.cross(cross).is_on(b) }
}

fn bits(puzzle: Puzzle, board: Board) -> List<Bool> {
  possible_marks(puzzle).map(mark => mark.is_on(board))
}

pub fn pack(deal: Deal, puzzle: Puzzle, board: Board) -> Text {
  claim if puzzle.size() <= 16 { result.size <= 250 }

  digits = to_digits(bits(puzzle, board))

  // The checksum covers the deal, since the same bits mean other marks in another puzzle.
  digits + crc.crc32(0, "{deal.level.name} {deal.seed} {digits}").hex(8)
}

// Gives none for any text that isn't the parcel of a board that could be sent.
pub fn unpack(deal: Deal, solved: Solved, parcel: Str) -> Board? {
  claim if result is some(board) {
    could_be_played(solved.puzzle, board)
      and can_send(solved, board)
      and pack(deal, solved.puzzle, board) == parcel
  }

  claim never panics

  board = board_with(solved.puzzle, marks_in(solved.puzzle, parcel))

  // Packing it again finds a wrong length, digit or checksum, and any mark that pushed another out.
  if can_send(solved, board) and pack(deal, solved.puzzle, board) == parcel { board } else { none }
}

fn marks_in(puzzle: Puzzle, parcel: Str) -> List<Mark> {
  claim every mark: Mark {
    result.has(mark)
      == any index, it in possible_marks(puzzle) { it == mark and bit_at(parcel, index) == true }
  }

  var marks = List<Mark>()
  for index, mark in possible_marks(puzzle) {
    if bit_at(parcel, index) == true { marks.push(mark) }
  }

  marks
}

// Makes each mark as a player would.
fn board_with(puzzle: Puzzle, marks: [Mark]) -> Board {
  proved require every mark in marks { mark.at() < puzzle.size() and mark.suits(puzzle) }
  claim could_be_played(puzzle, result)
  claim every sent: Board {
    if could_be_played(puzzle, sent) and every mark in marks { mark.is_on(sent) } {
      every mark: Mark { mark.is_on(result) == marks.has(mark) }
    }
  }

  var board = Board(puzzle.size())
  for index, mark in marks {
    invariant could_be_played(puzzle, board)
    invariant every sent: Board {
      if could_be_played(puzzle, sent) and every it in marks { it.is_on(sent) } {
        is_part_of(board, sent) and every it: Mark { it.is_on(board) == marks[..index].has(it) }
      }
    }

    mark.make(edit board)
  }

  board
}

fn Mark.make(self, edit board: Board) {
  proved require @at() < board.placed.size
  claim every puzzle: Puzzle {
    if could_be_played(puzzle, old board) and @suits(puzzle) { could_be_played(puzzle, board) }
  }

  // Marks that all come from one tray never push each other out.
  claim every puzzle: Puzzle {
    every sent: Board {
      if could_be_played(puzzle, sent) and @is_on(sent) and is_part_of(old board, sent) {
        every mark: Mark { mark.is_on(board) == (mark == self or mark.is_on(old board)) }
      }
    }
  }

  match self {
    :button(at, button) => board.place(at, button)
    :note(note) => board.write(note)
    :cross(cross) => board.cross_out(cross)
  }
}

spec fn is_part_of(part: Board, whole: Board) -> Bool {
  (every at, occupant in part.placed { occupant is none or occupant == whole.occupant(at) })
    and (every note in part.notes { whole.notes.has(note) })
    and (every cross in part.crosses { whole.crosses.has(cross) })
}

fn to_digits(bits: [Bool]) -> Text {
  claim result.size == (bits.size + 3) / 4
  claim every index, bit in bits { bit_at(result, index) == bit }

  var digits = ""
  for group in 0..bits.size.ceil_div(4) {
    var value = 0
    for place in 0..4 {
      if bits.get(group * 4 + place) == true { value += 1 << place }
    }

    digits.add(value.hex(1))
  }

  digits
}

fn bit_at(digits: Str, index: Size) -> Bool? {
  value = try (try digits.bytes.get(index / 4)).to_digit(16)
  (value >> (index % 4)) & 1 == 1
}

// A link carries exactly the buttons, notes and crosses that the tray held.
pub proof fn a_tray_arrives_whole(deal: Deal, solved: Solved, board: Board) {
  require could_be_played(solved.puzzle, board) and can_send(solved, board)
  claim unpack(deal, solved, pack(deal, solved.puzzle, board)) is some(arrived)
    and hold_the_same(arrived, board)

  puzzle = solved.puzzle
  parcel = pack(deal, puzzle, board)
  prove every index, mark in possible_marks(puzzle) { bit_at(parcel, index) == mark.is_on(board) }
  marks = marks_in(puzzle, parcel)
  prove every mark: Mark { marks.has(mark) == mark.is_on(board) }
  built = board_with(puzzle, marks)
  marks_tell_boards_apart(built, board)
  bits_tell_boards_apart(puzzle, built, board)
  alike_boards_can_both_be_sent(solved, board, built)
}

proof fn alike_boards_can_both_be_sent(solved: Solved, a: Board, b: Board) {
  require can_send(solved, a) and hold_the_same(a, b)
  claim can_send(solved, b)

  prove if a.notes.size > 0 { b.notes.has(a.notes[0]) }
  prove if a.crosses.size > 0 { b.crosses.has(a.crosses[0]) }
}

// A link that's cut short never passes for a tray with less in it.
pub proof fn a_short_parcel_is_refused(deal: Deal, solved: Solved, board: Board, parcel: Str) {
  require parcel.size < pack(deal, solved.puzzle, board).size
  claim unpack(deal, solved, parcel) is none
}

// Packs a board into the text that a link carries, and unpacks it.
//
// A parcel has one bit for each mark that could be made in its puzzle, four to a hex digit, and
// then a checksum. Links that have been sent depend on the order of the marks, so it can't change.
import crc
import ./board { Board, Cross, Note }
import ./button { Button, Trait }
import ./checking { is_won }
import ./puzzle { Puzzle }
import ./shelf { Deal }
import ./solver { Solved }

// One thing that a player has put in the tray.
type Mark = button(at: Size, button: Button) | note(Note) | cross(Cross)

fn Mark.is_on(self, board: Board) -> Bool {
  match self {
    :button(at, button) => board.occupant(at) == button
    :note(note) => board.notes.has(note)
    :cross(cross) => board.crosses.has(cross)
  }
}

fn possible_marks(puzzle: Puzzle) -> List<Mark> {
  var marks = List<Mark>()
  for at in 0..puzzle.size() {
    for button in puzzle.handful {
      marks.extend([:button(at, button), :cross(Cross { at, button })])
    }

    for trait in Trait.all {
      if puzzle.anchored(at, trait.feature) is not none { continue }
      marks.push(:note(Note { at, trait, is_present: true }))
      marks.push(:note(Note { at, trait, is_present: false }))
    }
  }

  marks
}

pub fn can_send(solved: Solved, board: Board) -> Bool {
  not board.is_blank() and not is_won(solved, board)
}

// Whether two boards have the same buttons, notes and crosses, in whatever order they were made.
pub fn are_alike(puzzle: Puzzle, a: Board, b: Board) -> Bool { bits(puzzle, a) == bits(puzzle, b) }

fn bits(puzzle: Puzzle, board: Board) -> List<Bool> {
  possible_marks(puzzle).map(mark => mark.is_on(board))
}

pub fn pack(deal: Deal, puzzle: Puzzle, board: Board) -> Text {
  digits = to_digits(bits(puzzle, board))

  // The checksum covers the deal, since the same bits mean other marks in another puzzle.
  digits + crc.crc32(0, "{deal.level.name} {deal.seed} {digits}").hex(8)
}

// Gives none for any text that isn't the parcel of a board that could be sent.
pub fn unpack(deal: Deal, solved: Solved, parcel: Str) -> Board? {
  var board = Board(solved.puzzle.size())
  for index, mark in possible_marks(solved.puzzle) {
    if not try bit_at(parcel, index) { continue }
    match mark {
      :button(at, button) => board.place(at, button)
      :note(note) => board.write(note)
      :cross(cross) => board.cross_out(cross)
    }
  }

  // Packing it again finds a wrong length or checksum, and any mark that pushed another out.
  if can_send(solved, board) and pack(deal, solved.puzzle, board) == parcel { board } else { none }
}

fn to_digits(bits: [Bool]) -> Text {
  var digits = ""
  for group in 0..bits.size.ceil_div(4) {
    var value = 0
    for place in 0..4 {
      if bits.get(group * 4 + place) == true { value += 1 << place }
    }

    digits.add(value.hex(1))
  }

  digits
}

fn bit_at(digits: Str, index: Size) -> Bool? {
  value = try (try digits.bytes.get(index / 4)).to_digit(16)
  (value >> (index % 4)) & 1 == 1
}

import random { Rng }
import ./hint { next_hint }
import ./samples { berry, cherry, daisy, sample, sample_answer, solved_sample }
import ./setter { Level }

const deal = Deal { level: :thimble, seed: 1 }

fn begun() -> Board {
  var board = Board(4)
  board.place(0, cherry)
  board.write(Note { at: 1, trait: :red, is_present: false })
  board.cross_out(Cross { at: 3, button: daisy })
  board
}

// Adds the checksum that these digits should have, as a forger could.
fn sealed(digits: Str) -> Text { "{digits}{crc.crc32(0, "thimble 1 {digits}").hex(8)}" }

fn forged(marks: [Mark]) -> Text {
  sealed(to_digits(possible_marks(sample).map(mark => marks.has(mark))))
}

fn expect_to_travel(sent: Deal, solution: Solved, board: Board) {
  parcel = pack(sent, solution.puzzle, board)
  expect parcel.size <= 232 and parcel.bytes.all(it => it is '0'..='9' | 'a'..='f')
  arrived = unpack(sent, solution, parcel) else panic("{parcel} can't be read")
  expect arrived.placed == board.placed and are_alike(solution.puzzle, arrived, board)
  expect arrived.notes.size == board.notes.size and board.notes.all(it => arrived.notes.has(it))
  expect arrived.crosses.size == board.crosses.size
    and board.crosses.all(it => arrived.crosses.has(it))
}

fn make_any_move(puzzle: Puzzle, edit board: Board, edit rng: Rng) {
  (at, button) = (Size(rng.below(puzzle.size())), puzzle.handful[rng.below(puzzle.size())])
  trait = Trait.all[rng.below(12)]
  match rng.below(8) {
    0 => board.place(at, button)
    1 => board.put_back(at)
    2..=4 => board.cross_out(Cross { at, button })
    else => if puzzle.anchored(at, trait.feature) is none {
      board.write(Note { at, trait, is_present: rng.below(2) == 0 })
    }
  }
}

test "whatever is played at any level comes out of its parcel" {
  set_time_limit(3m)
  sent = Deal { level: each(Level.all), seed: 7 }
  solution = setter.set(sent.level, sent.seed)
  var rng = random.new(1), board = Board(sent.level.size())
  for _ in 0..30 {
    for _ in 0..10 { make_any_move(solution.puzzle, edit board, edit rng) }
    expect_to_travel(sent, solution, board)
  }
}

test "so does every tray that hints lead to, until it's solved" {
  set_time_limit(3m)
  sent = Deal { level: each(:thimble, :pincushion), seed: each(1..4) }
  solution = setter.set(sent.level, sent.seed)
  var board = Board(sent.level.size())
  while next_hint(solution, board) is some(hint) {
    hint.apply(edit board)
    if board.placed.has(none) { expect_to_travel(sent, solution, board) }
  }
}

test "a tray that's full but wrong travels, and one that's blank or solved doesn't" {
  var board = Board(4)
  expect unpack(deal, solved_sample(), pack(deal, sample, board)) is none
  for at, button in sample_answer { board.place(at, button) }
  expect unpack(deal, solved_sample(), pack(deal, sample, board)) is none
  board.place(0, berry)
  expect_to_travel(deal, solved_sample(), board)
}

test "a parcel that's cut short, added to or changed in any one place can't be read" {
  set_time_limit(2m)
  (solution, parcel) = (solved_sample(), pack(deal, sample, begun()))
  expect unpack(deal, solution, parcel) == begun()
  expect unpack(deal, solution, parcel + "0") is none
  for at in 0..parcel.size {
    expect unpack(deal, solution, parcel[..at]) is none
    for other in "0123456789abcdefAgé-".chars {
      changed = "{parcel[..at]}{other}{parcel[at + 1..]}"
      expect (unpack(deal, solution, changed) is none) == (changed != parcel)
    }
  }
}

test "a parcel for another handful can't be read" {
  other = each(Deal { ..deal, seed: 2 }, Deal { ..deal, level: :heirloom })
  expect unpack(other, solved_sample(), pack(deal, sample, begun())) is none
}

test "a forged parcel can't lay out two marks that no tray could hold together" {
  red = Note { at: 1, trait: :red, is_present: true }
  pairs: List<(Mark, Mark)> = [
    (:button(0, cherry), :button(1, cherry)),
    (:button(0, cherry), :button(0, berry)),
    (:note(red), :note(Note { ..red, trait: :blue })),
    (:note(red), :note(Note { ..red, is_present: false })),
  ]

  for (first, second) in pairs {
    expect unpack(deal, solved_sample(), forged([first])) is not none
    expect unpack(deal, solved_sample(), forged([second])) is not none
    expect unpack(deal, solved_sample(), forged([first, second])) is none
  }
}

test "boards are alike whatever order their marks were made in, and not if one mark differs" {
  notes = [Trait.green, :blue].map(trait => Note { at: 2, trait, is_present: false })
  var one = begun(), other = begun()
  for note in notes { one.write(note) }
  for note in notes.reversed() {
    expect not are_alike(sample, one, other)
    other.write(note)
  }

  expect one != other and are_alike(sample, one, other)
}

// Chooses what to tell a player who's stuck.
import ./board { Board, Cross, Note, agrees }
import ./button { Button }
import ./deduction { Step }
import ./puzzle { has_no_repeats }
import ./route { is_open, route_to_next_button }
import ./solver { Solved }

pub type Hint =
  | wrong_button(at: Size, button: Button)
  | wrong_note(Note)
  | wrong_cross(Cross)
  | step(Step)

pub fn Hint.at(self) -> Size {
  match self {
    :wrong_button(at, _) => at
    :wrong_note(note) => note.at
    :wrong_cross(cross) => cross.at
    :step(step) => step.at
  }
}

// A mistake comes first, since anything that's deduced from one may be wrong too.
pub fn next_hint(solved: Solved, board: Board) -> Hint? {
  require board.placed.size == solved.puzzle.size()
  claim if result is some(hint) { is_truthful(hint, board, solved.answer) }
  claim if not agrees(board, solved.answer) {
    result is some(:wrong_button(_, _) | :wrong_note(_) | :wrong_cross(_))
  }

  claim (result is none) == (agrees(board, solved.answer) and not board.placed.has(none))
  claim if result is some(:step(step)) { is_open(solved.puzzle, board, step) }
  claim never panics

  if first_mistake(board, solved.answer) is some(mistake) { return mistake }
  step = try route_to_next_button(solved.puzzle, board).first()
  proof deduction.findings_are_true(solved.puzzle, board, solved.answer, step.at, step.reason)
  Hint.step(step)
}

spec fn is_truthful(hint: Hint, board: Board, answer: [Button]) -> Bool {
  hint.at() < answer.size and match hint {
    :wrong_button(at, button) =>
      at < board.placed.size and board.placed[at] == some(button) and button != answer[at]
    :wrong_note(note) => board.notes.has(note) and not note.is_true_of(answer[note.at])
    :wrong_cross(cross) => board.crosses.has(cross) and cross.button == answer[cross.at]
    :step(step) => step.finding.is_true_of(answer[step.at])
  }
}

fn first_mistake(board: Board, answer: [Button]) -> Hint? {
  require board.placed.size == answer.size
  claim (result is none) == agrees(board, answer)

  for at, occupant in board.placed {
    if occupant is some(button) and button != answer[at] { return :wrong_button(at, button) }
  }

  for note in board.notes {
    if not note.is_true_of(answer[note.at]) { return :wrong_note(note) }
  }

  Hint.wrong_cross(try board.crosses.first_where(cross => cross.button == answer[cross.at]))
}

// Does what a hint advises.
pub fn Hint.apply(self, edit board: Board) {
  claim board.placed.size == old board.placed.size

  // It does what it says, and a tray that was right stays right.
  claim match self {
    :wrong_button(at, _) => board.placed[at] is none
    :wrong_note(note) => not board.notes.has(note)
    :wrong_cross(cross) => not board.crosses.has(cross)
    :step(step) => step.is_shown_on(board)
  }

  claim every answer: List<Button> {
    if has_no_repeats(answer)
        and agrees(old board, answer)
        and is_truthful(self, old board, answer) {
      agrees(board, answer)
    }
  }

  // Following a hint never costs the player a right button, note or cross.
  claim every answer: List<Button> {
    if answer.size == board.placed.size
        and has_no_repeats(answer)
        and is_truthful(self, old board, answer) {
      keeps_what_is_right(old board, board, answer)
    }
  }

  match self {
    :wrong_button(at, _) => board.put_back(at)
    :wrong_note(note) => board.rub_out(note.at, note.trait)
    :wrong_cross(cross) => board.take_off(cross)
    :step(step) => step.apply(edit board)
  }
}

spec fn keeps_what_is_right(before: Board, after: Board, answer: [Button]) -> Bool {
  (every at, button in answer {
    if before.placed[at] == some(button) { after.placed[at] == some(button) }
  })
    and (every note in before.notes {
      if note.is_true_of(answer[note.at]) { after.notes.has(note) }
    })
    and (every cross in before.crosses {
      if cross.button != answer[cross.at] { after.crosses.has(cross) }
    })
}

// A hint never tells the player what they've already placed or noted.
pub proof fn a_hint_is_not_repeated(solved: Solved, board: Board, step: Step) {
  require board.placed.size == solved.puzzle.size() and step.at < board.placed.size
  require step.is_shown_on(board)
  claim if next_hint(solved, board) returns some(:step(next)) {
    next.at != step.at or next.finding != step.finding
  }
}

// The steps by which a person can solve a tray. Both the setter and the hints go by these.
import ./board { Board, Note, agrees }
import ./button { Button, Feature, Trait, shared_count }
import ./counting { is_possible, outline, verdict }
import ./fitting { fits, shortlist }
import ./puzzle { Divider, Puzzle, has_no_repeats, obeys_rules }

part progress

pub type Reason =
  // Look at the buttons in the spill that still fit.
  | spill
  // Count what's known to match or differ across this divider.
  | counting(Divider)
  // Look for a button that fits nowhere else.
  | last_home
  // Try the buttons that fit here against those that fit across this divider.
  | pairing(Divider)

pub fn Reason.divider(self) -> Divider? {
  if self is :counting(divider) | :pairing(divider) { divider } else { none }
}

pub type Finding = feature(trait: Trait, is_present: Bool) | button(Button)

pub fn Finding.is_true_of(self, button: Button) -> Bool {
  match self {
    :feature(trait, is_present) => button.has(trait) == is_present
    :button(found) => found == button
  }
}

pub data Step { at: Size, reason: Reason, finding: Finding }

// All that one reason shows about the button in one compartment, whether or not that's news.
pub fn findings(puzzle: Puzzle, board: Board, at: Size, reason: Reason) -> List<Finding> {
  require at < board.placed.size == puzzle.size()

  match reason {
    :spill => common_ground(shortlist(puzzle, board, at))
    :counting(divider) => by_counting(puzzle, board, at, divider)
    :last_home => with_no_other_home(puzzle, board, at).map(button => Finding.button(button))
    :pairing(divider) => common_ground(with_a_partner(puzzle, board, at, divider))
  }
}

// What's true of a button that's known to be one of these.
fn common_ground(buttons: [Button]) -> List<Finding> {
  claim every finding in result {
    every button in buttons { finding.is_true_of(button) }
  }

  claim if buttons.size == 1 { result == [:button(buttons[0])] }
  claim if buttons.size != 1 {
    every finding: Finding {
      result.has(finding)
        == (buttons.size > 1
          and feature_findings.has(finding)
          and every button in buttons { finding.is_true_of(button) })
    }
  }

  if buttons.is_empty() { return [] }
  if buttons.size == 1 { return [:button(buttons[0])] }
  feature_findings.filter(finding => buttons.all(button => finding.is_true_of(button)))
}

// "It's red" comes before "it isn't blue", since it says more.
const feature_findings: List<Finding> =
  Trait.all.map(it => Finding.feature(it, true)) + Trait.all.map(it => Finding.feature(it, false))

fn by_counting(puzzle: Puzzle, board: Board, at: Size, divider: Divider) -> List<Finding> {
  require at < board.placed.size == puzzle.size()

  across = puzzle.across(at, divider) else return []
  (here, there) = (outline(puzzle, board, at), outline(puzzle, board, across))
  feature_findings.filter(finding => {
    finding is :feature(trait, is_present)
      and verdict(here, there, divider.count, trait) == is_present
  })
}

fn with_no_other_home(puzzle: Puzzle, board: Board, at: Size) -> List<Button> {
  require at < board.placed.size == puzzle.size()

  shortlist(puzzle, board, at).filter(button => not has_another_home(puzzle, board, at, button))
}

fn has_another_home(puzzle: Puzzle, board: Board, at: Size, button: Button) -> Bool {
  require board.placed.size == puzzle.size()

  for other, occupant in board.placed {
    is_free = occupant is none or occupant == some(button)
    if other != at and is_free and fits(puzzle, board, other, button) { return true }
  }

  false
}

// The buttons that fit `at`, and make the divider's number with some button that fits across it.
pub fn with_a_partner(puzzle: Puzzle, board: Board, at: Size, divider: Divider) -> List<Button> {
  require at < board.placed.size == puzzle.size()
  claim has_no_repeats(result)
  claim every button: Button {
    result.has(button)
      == (shortlist(puzzle, board, at).has(button)
        and puzzle.across(at, divider) is some(across)
        and any partner in shortlist(puzzle, board, across) {
          shared_count(button, partner) == divider.count
        })
  }

  across = puzzle.across(at, divider) else return []
  partners = shortlist(puzzle, board, across)
  shortlist(puzzle, board, at).filter(button => partners.any(it => divider.suits(button, it)))
}

// Whether a step says something that the tray doesn't show yet.
pub fn Step.is_news(self, puzzle: Puzzle, board: Board) -> Bool {
  require @at < board.placed.size

  :feature(trait, is_present) = @finding else return board.placed[@at] is none
  so_far = outline(puzzle, board, @at)
  if is_present { not so_far.is_sure_of(trait) } else { so_far.traits.has(trait) }
}

pub spec fn Step.is_shown_on(self, board: Board) -> Bool {
  match @finding {
    :feature(trait, is_present) => board.notes.has(Note { at: @at, trait, is_present })
    :button(button) => board.placed[@at] == some(button)
  }
}

pub fn Step.apply(self, edit board: Board) {
  require @at < board.placed.size
  claim board.placed.size == old board.placed.size and board.crosses == old board.crosses
  claim @is_shown_on(board)
  claim every answer: List<Button> {
    if agrees(old board, answer) and @finding.is_true_of(answer[@at]) and has_no_repeats(answer) {
      agrees(board, answer)
    }
  }

  claim every puzzle: Puzzle {
    every answer: List<Button> {
      if obeys_rules(puzzle, answer)
          and agrees(old board, answer)
          and @finding.is_true_of(answer[@at]) {
        moves_ahead_by(puzzle, answer, old board, board, self)
      }
    }
  }

  match @finding {
    :feature(trait, is_present) => board.write(Note { at: @at, trait, is_present })
    :button(button) => board.place(@at, button)
  }
}

// Whatever is found is true of every solution that agrees with the board.
pub proof fn findings_are_true(
  puzzle: Puzzle,
  board: Board,
  answer: [Button],
  at: Size,
  reason: Reason,
) {
  require obeys_rules(puzzle, answer) and agrees(board, answer) and at < answer.size
  claim every finding in findings(puzzle, board, at, reason) { finding.is_true_of(answer[at]) }

  fitting.the_right_button_fits(puzzle, board, answer, at)
  match reason {
    :spill => {}
    :counting(divider) => counting_is_true(puzzle, board, answer, at, divider)
    :last_home => a_last_home_is_right(puzzle, board, answer, at)
    :pairing(divider) => if puzzle.across(at, divider) is some(across) {
      fitting.the_right_button_fits(puzzle, board, answer, across)
      prove with_a_partner(puzzle, board, at, divider).has(answer[at])
    }
  }
}

proof fn counting_is_true(
  puzzle: Puzzle,
  board: Board,
  answer: [Button],
  at: Size,
  divider: Divider,
) {
  require obeys_rules(puzzle, answer) and agrees(board, answer) and at < answer.size
  claim every finding in by_counting(puzzle, board, at, divider) { finding.is_true_of(answer[at]) }

  across = puzzle.across(at, divider) else return
  counting.an_outline_covers_the_answer(puzzle, board, answer, at)
  counting.an_outline_covers_the_answer(puzzle, board, answer, across)
  (here, there) = (outline(puzzle, board, at), outline(puzzle, board, across))
  prove every trait: Trait {
    if verdict(here, there, divider.count, trait) is some(is_present) {
      answer[at].has(trait) == is_present
    }
  } by {
    counting.a_verdict_is_true(here, there, answer[at], answer[across], trait)
  }
}

proof fn a_last_home_is_right(puzzle: Puzzle, board: Board, answer: [Button], at: Size) {
  require obeys_rules(puzzle, answer) and agrees(board, answer) and at < answer.size
  claim every button in with_no_other_home(puzzle, board, at) { button == answer[at] }

  prove every other in 0..answer.size {
    if other != at { has_another_home(puzzle, board, at, answer[other]) }
  } by {
    fitting.the_right_button_fits(puzzle, board, answer, other)
  }
}

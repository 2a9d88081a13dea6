// The proof that a right move never leaves a player stuck. None of this is compiled.
//
// Knowing more never spoils a deduction: what can be found from one board can be found from any
// board that's ahead of it, unless that shows it already. So a board that's stuck is ahead of every
// board that the solver passes through, and the last of those is full.
part of deduction

// Whether `ahead` has filled all that `behind` has, and has ruled out all that it has.
pub spec fn is_ahead(puzzle: Puzzle, ahead: Board, behind: Board) -> Bool {
  ahead.placed.size == behind.placed.size
    and (every cross in behind.crosses { ahead.crosses.has(cross) })
    and every at in 0..ahead.placed.size {
      (behind.placed[at] is none or ahead.placed[at] is not none) and every trait: Trait {
        if is_possible(puzzle, ahead, at, trait) { is_possible(puzzle, behind, at, trait) }
      }
    }
}

// Whether no way of looking at any empty compartment shows anything new.
pub spec fn is_stuck(puzzle: Puzzle, board: Board) -> Bool {
  every at in 0..puzzle.size() {
    every reason: Reason {
      if is_worth_a_look(puzzle, board, at, reason) { is_spent(puzzle, board, at, reason) }
    }
  }
}

pub spec fn is_spent(puzzle: Puzzle, board: Board, at: Size, reason: Reason) -> Bool {
  every finding in findings(puzzle, board, at, reason) {
    not Step { at, reason, finding }.is_news(puzzle, board)
  }
}

// Whether every board that's right, and has an empty compartment, has a step to take.
pub spec fn never_sticks(puzzle: Puzzle, answer: [Button]) -> Bool {
  every board: Board {
    if agrees(board, answer) and is_stuck(puzzle, board) { not board.placed.has(none) }
  }
}

pub spec fn is_worth_a_look(puzzle: Puzzle, board: Board, at: Size, reason: Reason) -> Bool {
  board.placed[at] is none and match reason {
    :spill | :last_home => true
    :counting(divider) => puzzle.across(at, divider) is not none
    :pairing(divider) =>
      puzzle.across(at, divider) is some(across) and shortlist(puzzle, board, across).size >= 2
  }
}

// Whether both boards are right, and the first is ahead.
pub spec fn leads_on(puzzle: Puzzle, answer: [Button], ahead: Board, behind: Board) -> Bool {
  obeys_rules(puzzle, answer)
    and agrees(ahead, answer)
    and agrees(behind, answer)
    and is_ahead(puzzle, ahead, behind)
}

// A right step moves a board ahead, but never past a board that shows that step already.
pub spec fn moves_ahead_by(
  puzzle: Puzzle,
  answer: [Button],
  before: Board,
  after: Board,
  step: Step,
) -> Bool {
  is_ahead(puzzle, after, before) and every further: Board {
    if leads_on(puzzle, answer, further, before) and not step.is_news(puzzle, further) {
      is_ahead(puzzle, further, after)
    }
  }
}

pub proof fn a_stuck_board_shows_every_finding(
  puzzle: Puzzle,
  answer: [Button],
  stuck: Board,
  behind: Board,
  at: Size,
  reason: Reason,
) {
  require leads_on(puzzle, answer, stuck, behind) and is_stuck(puzzle, stuck) and at < answer.size
  claim every finding in findings(puzzle, behind, at, reason) {
    not Step { at, reason, finding }.is_news(puzzle, stuck)
  } by {
    a_stuck_board_shows(puzzle, answer, stuck, behind, Step { at, reason, finding })
  }
}

proof fn a_stuck_board_shows(
  puzzle: Puzzle,
  answer: [Button],
  stuck: Board,
  behind: Board,
  step: Step,
) {
  require leads_on(puzzle, answer, stuck, behind) and is_stuck(puzzle, stuck)
  require step.at < answer.size and findings(puzzle, behind, step.at, step.reason).has(step.finding)
  claim not step.is_news(puzzle, stuck)

  (at, finding) = (step.at, step.finding)
  findings_are_true(puzzle, behind, answer, at, step.reason)
  if stuck.placed[at] is not none { return }

  fitting.the_right_button_fits(puzzle, stuck, answer, at)
  shortlists_shrink(puzzle, answer, stuck, behind, at)
  match step.reason {
    :spill => {
      prove is_spent(puzzle, stuck, at, :spill)
      common_ground_grows(shortlist(puzzle, stuck, at), shortlist(puzzle, behind, at), finding)
    }
    :counting(divider) => {
      counting_still_works(puzzle, answer, stuck, behind, at, divider, finding)
      prove is_worth_a_look(puzzle, stuck, at, step.reason)
      prove is_spent(puzzle, stuck, at, step.reason)
      prove findings(puzzle, stuck, at, step.reason).has(finding)
    }
    :last_home => {
      a_last_home_stays_the_last(puzzle, answer, stuck, behind, at, finding)
      prove is_spent(puzzle, stuck, at, :last_home)
    }
    :pairing(divider) => pairing_still_works(puzzle, answer, stuck, behind, at, divider, finding)
  }
}

pub proof fn news_was_news_before(puzzle: Puzzle, ahead: Board, behind: Board, step: Step) {
  require is_ahead(puzzle, ahead, behind) and step.at < ahead.placed.size
  claim if step.is_news(puzzle, ahead) { step.is_news(puzzle, behind) }
}

proof fn fewer_buttons_fit(
  puzzle: Puzzle,
  answer: [Button],
  ahead: Board,
  behind: Board,
  at: Size,
  button: Button,
) {
  require leads_on(puzzle, answer, ahead, behind) and at < answer.size
  require ahead.placed[at] is none and fits(puzzle, ahead, at, button)
  claim fits(puzzle, behind, at, button)

  prove every feature: Feature { is_possible(puzzle, ahead, at, button.get(feature)) }
  prove every feature: Feature { is_possible(puzzle, behind, at, button.get(feature)) }
}

proof fn shortlists_shrink(
  puzzle: Puzzle,
  answer: [Button],
  ahead: Board,
  behind: Board,
  at: Size,
) {
  require leads_on(puzzle, answer, ahead, behind) and at < answer.size
  claim every button in shortlist(puzzle, ahead, at) { shortlist(puzzle, behind, at).has(button) }

  fitting.the_right_button_fits(puzzle, behind, answer, at)
  if ahead.placed[at] is not none { return }
  prove every button in shortlist(puzzle, ahead, at) { fits(puzzle, behind, at, button) } by {
    fewer_buttons_fit(puzzle, answer, ahead, behind, at, button)
  }
}

// Fewer buttons have at least as much in common, until just one is left.
proof fn common_ground_grows(fewer: [Button], more: [Button], finding: Finding) {
  require not fewer.is_empty() and has_no_repeats(fewer)
  require (every button in fewer { more.has(button) }) and common_ground(more).has(finding)
  claim common_ground(fewer).has(finding) or common_ground(fewer).has(:button(fewer[0]))

  if fewer.size == 1 { return }
  prove more.has(fewer[0]) and more.has(fewer[1]) and fewer[0] != fewer[1]
}

proof fn counting_still_works(
  puzzle: Puzzle,
  answer: [Button],
  ahead: Board,
  behind: Board,
  at: Size,
  divider: Divider,
  finding: Finding,
) {
  require leads_on(puzzle, answer, ahead, behind) and at < answer.size
  require by_counting(puzzle, behind, at, divider).has(finding)
  claim by_counting(puzzle, ahead, at, divider).has(finding)

  across = puzzle.across(at, divider) else return
  :feature(trait, is_present) = finding else return
  prove divider.count == shared_count(answer[at], answer[across])
  prove verdict(outline(puzzle, behind, at), outline(puzzle, behind, across), divider.count, trait)
    == is_present

  // The board that's ahead has ruled out more on each side, but never the truth.
  counting.an_outline_covers_the_answer(puzzle, ahead, answer, at)
  counting.an_outline_covers_the_answer(puzzle, ahead, answer, across)
  counting.a_verdict_stands(
    outline(puzzle, behind, at),
    outline(puzzle, behind, across),
    outline(puzzle, ahead, at),
    outline(puzzle, ahead, across),
    answer[at],
    answer[across],
    trait,
  )
  prove verdict(outline(puzzle, ahead, at), outline(puzzle, ahead, across), divider.count, trait)
    == is_present
}

proof fn a_last_home_stays_the_last(
  puzzle: Puzzle,
  answer: [Button],
  ahead: Board,
  behind: Board,
  at: Size,
  finding: Finding,
) {
  require leads_on(puzzle, answer, ahead, behind) and at < answer.size and ahead.placed[at] is none
  require findings(puzzle, behind, at, :last_home).has(finding)
  claim findings(puzzle, ahead, at, :last_home).has(finding)

  a_last_home_is_right(puzzle, behind, answer, at)
  fitting.the_right_button_fits(puzzle, ahead, answer, at)
  prove every other in 0..answer.size {
    if ahead.placed[other] is none and fits(puzzle, ahead, other, answer[at]) {
      fits(puzzle, behind, other, answer[at])
    }
  } by {
    fewer_buttons_fit(puzzle, answer, ahead, behind, other, answer[at])
  }

  prove not has_another_home(puzzle, ahead, at, answer[at])
}

proof fn pairing_still_works(
  puzzle: Puzzle,
  answer: [Button],
  stuck: Board,
  behind: Board,
  at: Size,
  divider: Divider,
  finding: Finding,
) {
  require leads_on(puzzle, answer, stuck, behind) and is_stuck(puzzle, stuck)
  require at < answer.size and stuck.placed[at] is none
  require findings(puzzle, behind, at, :pairing(divider)).has(finding)
  claim not Step { at, reason: :pairing(divider), finding }.is_news(puzzle, stuck)

  across = puzzle.across(at, divider) else return
  fitting.the_right_button_fits(puzzle, stuck, answer, at)
  fitting.the_right_button_fits(puzzle, stuck, answer, across)
  shortlists_shrink(puzzle, answer, stuck, behind, at)
  shortlists_shrink(puzzle, answer, stuck, behind, across)
  paired = with_a_partner(puzzle, stuck, at, divider)
  prove paired.has(answer[at])
  common_ground_grows(paired, with_a_partner(puzzle, behind, at, divider), finding)
  if shortlist(puzzle, stuck, across).size >= 2 {
    // The stuck board has tried this pairing itself.
    prove is_spent(puzzle, stuck, at, :pairing(divider))
    return
  }

  // The one button across the divider has been placed, so the spill already goes by it.
  an_only_fit_is_placed(puzzle, stuck, across)
  prove every button in shortlist(puzzle, stuck, at) { paired.has(button) }
  common_ground_grows(
    shortlist(puzzle, stuck, at),
    with_a_partner(puzzle, behind, at, divider),
    finding,
  )
  prove is_spent(puzzle, stuck, at, :spill)
}

proof fn an_only_fit_is_placed(puzzle: Puzzle, stuck: Board, at: Size) {
  require at < stuck.placed.size == puzzle.size() and is_stuck(puzzle, stuck)
  require shortlist(puzzle, stuck, at).size == 1
  claim stuck.placed[at] is not none

  if stuck.placed[at] is not none { return }
  prove is_spent(puzzle, stuck, at, :spill)
}

import ./samples { berry, cherry, daisy, sample, tile }

const three = sample.dividers[0]
const zero = sample.dividers[1]

fn news(board: Board, at: Size, reason: Reason) -> List<Finding> {
  findings(sample, board, at, reason)
    .filter(finding => Step { at, reason, finding }.is_news(sample, board))
}

test "the spill shows what every button that fits has in common" {
  expect news(Board(4), 0, :spill) == [:feature(:flower, false), :feature(:four_holes, false)]
  expect news(Board(4), 1, :spill) == [:feature(:green, false)]
  expect news(Board(4), 3, :spill) == [:button(tile)]
}

test "a number carries a finding across its own divider, and no other" {
  expect news(Board(4), 2, :counting(zero)) == [:feature(:red, false)]
  expect news(Board(4), 3, :counting(zero)) == []
  expect news(Board(4), 1, :counting(Divider { ..three, count: 0 })) == []
}

test "a button that fits nowhere else has found its home" {
  var board = Board(4)
  expect news(board, 2, :last_home) == []
  board.write(Note { at: 1, trait: :small, is_present: true })
  expect news(board, 2, :last_home) == [:button(daisy)]
}

test "pairing keeps the buttons that have a partner across the divider" {
  expect with_a_partner(sample, Board(4), 2, zero) == [daisy, berry]
  expect news(Board(4), 1, :pairing(three)) == [:button(berry)]
}

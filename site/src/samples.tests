// A puzzle that's small enough to work out by hand, for the other tests to share.
//
//     cherry  3  berry        The top left is anchored as red,
//       0                     and the bottom right as square.
//     daisy   1  tile
import ./button { Button }
import ./puzzle { Anchor, Divider, Puzzle }
import ./solver { Solved, solve }

pub const cherry = Button { color: :red, shape: :round, size: :small, holes: :two_holes }
pub const berry = Button { color: :blue, shape: :round, size: :small, holes: :two_holes }
pub const daisy = Button { color: :yellow, shape: :flower, size: :large, holes: :four_holes }
pub const tile = Button { color: :red, shape: :square, size: :large, holes: :three_holes }

pub const sample_answer: List<Button> = [cherry, berry, daisy, tile]

pub const sample = Puzzle {
  columns: 2,
  handful: [tile, daisy, cherry, berry],
  dividers: [
    Divider { first: 0, second: 1, count: 3 },
    Divider { first: 0, second: 2, count: 0 },
    Divider { first: 2, second: 3, count: 1 },
  ],
  anchors: [Anchor { at: 0, trait: :red }, Anchor { at: 3, trait: :square }],
}

pub fn solved_sample() -> Solved { solve(sample, 0) else panic("the sample can be solved") }

const cherry = Button { color: :red, shape: :round, size: :small, holes: :two_holes }

test "each matching feature counts once" {
  expect shared_count(cherry, Button {
    color: :blue,
    shape: :flower,
    size: :large,
    holes: :four_holes,
  }) == 0

  expect shared_count(cherry, Button { ..cherry, color: :blue, shape: :square, size: :large }) == 1
  expect shared_count(cherry, Button { ..cherry, size: :large, holes: :three_holes }) == 2
  expect shared_count(cherry, Button { ..cherry, color: :green }) == 3
}

test "a button has one trait of each feature" {
  expect Trait.all.filter(it => cherry.has(it)) == [:red, :round, :small, :two_holes]
}

test "the tin has all 72 kinds of button, once each" {
  expect whole_tin.size == 72 and Set.of(whole_tin).size == 72
}

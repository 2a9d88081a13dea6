// Checks that thousands of seeds still give the puzzles that they first gave, which catches a
// change that's too rare for site/src/seeds.tests. Run it after any change to the setter or to the
// reasoning, with `stet build slow/seeds.stet && tmp/seeds`. It takes a minute or two.
import codec
import parallel
import sha256 { sha256 }
import /site/src/puzzle { Puzzle }
import /site/src/setter { Level }
import /site/src/words { button_name }

// If one of these differs, mend the code, and never the table.
table first_digest(level: Level) -> Str {
  :thimble    => "b73db3e8dfbe2c2d263ebe27310f3a21"
  :pincushion => "386ce70e9c7431602500a344ec6c3d78"
  :workbasket => "806ae035ab884f834b8b40eda509db4e"
  :heirloom   => "73cb93bae8797b4ffcfb73330f358ea0"
}

// Seeds from all over the range that New handful uses, and each day's for three years.
fn seeds() -> List<Int> {
  var found = List.filled_by(2000, index => index * 50 + index % 50)
  for year in 2027..=2029 {
    for month in 1..=12 {
      for day in 1..=31 { found.push(year * 10_000 + month * 100 + day) }
    }
  }

  found
}

fn spelled(puzzle: Puzzle) -> Text {
  handful = puzzle.handful.map(button_name)
  numbers = puzzle.dividers.map(it => "{it.first}-{it.second}:{it.count}")
  pins = puzzle.anchors.map(it => "{it.at}:{it.trait.label}")
  "{puzzle.columns} {(handful + numbers + pins).join(", ")}"
}

fn main() -> u8 {
  var has_changed = false
  for level in Level.all {
    puzzles = parallel.map(seeds(), seed => spelled(setter.set(level, seed).puzzle))
    digest = codec.hex(sha256(puzzles.join("\n"))[..16])
    is_same = digest == first_digest(level)
    verdict = if is_same { "are unchanged" } else { "have CHANGED, to {digest}" }
    Console.print("{level.label}: {puzzles.size} puzzles {verdict}")
    if not is_same { has_changed = true }
  }

  if has_changed { 1 } else { 0 }
}

import test_tabs { BrowserTab, css }
import ./player { blue_square, open_game, red_flower }

with test_tabs

fn path_in(tab: BrowserTab, label: Str, part: Str) -> Text {
  tab.attribute(css("[aria-label='{label}'] {part}"), "d") else ""
}

test "the pad's pictures are of the traits that they're labeled with" {
  tab = open_game()
  expect path_in(tab, "size", "button:first-child path") == letter_s
  expect path_in(tab, "size", "button:last-child path") == letter_l
  expect path_in(tab, "shape", "button:nth-child(2) path") == path_in(tab, blue_square, ".body")
  expect path_in(tab, "shape", "button:nth-child(3) path") == path_in(tab, red_flower, ".body")
  expect [1, 2, 3].map(it => tab.count(css("[aria-label='holes'] button:nth-child({it}) .dot")))
    == [2, 3, 4]
  expect tab.texts(css(".chip")) == Trait.all.map(it => "{it.label}")
}

test "a pin is drawn in its own feature's corner, with its own trait" {
  tab = open_game()
  expect tab.attribute(css("#compartment-0 .corner-size .anchor path"), "d") == letter_l
  expect tab.count(css("#compartment-2 .corner-holes .anchor .dot")) == 4
}

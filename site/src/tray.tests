import test_tabs { BoundingBox, BrowserTab, css, open_blank_tab }
import ./boxes { encloses }
import ./setter { Level }

with test_tabs

fn open_at(level: Level, width: Int, seed: Int = 5) -> BrowserTab {
  tab = open_blank_tab()
  tab.set_reduced_motion(true)
  tab.resize(width, 800)
  tab.visit("/?tray={level.name}&handful={seed}")
  tab
}

fn center(box: BoundingBox) -> (F64, F64) { (box.x + box.width / 2.0, box.y + box.height / 2.0) }

fn distance(a: (F64, F64), b: (F64, F64)) -> F64 { (a.0 - b.0).hypot(a.1 - b.1) }

test "each number is drawn midway between its own two compartments" {
  set_time_limit(2m)
  level = each(Level.all)
  tab = open_at(level, each(390, 1280))
  dividers = setter.set(level, 5).puzzle.dividers
  expect tab.texts(css(".count")) == dividers.map(it => "{it.count}")

  centers = tab.bounding_boxes(css(".compartment")).map(center)
  for index, box in tab.bounding_boxes(css(".count")) {
    (a, b) = (centers[dividers[index].first], centers[dividers[index].second])
    expect distance(center(box), ((a.0 + b.0) / 2.0, (a.1 + b.1) / 2.0)) < 1.0
  }
}

test "compartments lie in reading order, so those that share a number are drawn side by side" {
  set_time_limit(2m)
  level = each(Level.all)
  centers = open_at(level, 1280).bounding_boxes(css(".compartment")).map(center)
  expect centers.size == level.size()

  (left, top) = centers[0]
  pitch = centers[1].0 - left
  expect pitch > 40.0
  for at, drawn in centers {
    (column, row) = (F64(at % level.columns), F64(at / level.columns))
    expect distance(drawn, (left + column * pitch, top + row * pitch)) < 1.0
  }
}

// Each of these puzzles has a compartment with two pins.
test "each pin is drawn inside its own compartment, and none hides another" {
  set_time_limit(2m)
  (level, seed) = each((Level.thimble, 15), (Level.pincushion, 13), (Level.heirloom, 0))
  tab = open_at(level, each(390, 1280), seed: seed)
  compartments = tab.bounding_boxes(css(".compartment"))
  var centers = List<(F64, F64)>()
  for anchor in setter.set(level, seed).puzzle.anchors {
    pin = tab.bounding_box(
      css("#compartment-{anchor.at} [data-tip='Pinned: {anchor.trait.label}']")
    )
    expect encloses(compartments[anchor.at], pin)
    expect centers.all(other => distance(center(pin), other) > pin.width)
    centers.push(center(pin))
  }

  expect tab.count(css(".anchor")) == centers.size
}

test "the largest tray fits the screen, and no button in the tin hides another" {
  set_time_limit(2m)
  tab = open_at(:heirloom, each(320, 390, 768, 850, 1280))
  expect not tab.overflows_horizontally(css("html"))
  spots = tab.bounding_boxes(css(".spot"))
  for index, spot in spots {
    expect spots[..index].all(other => distance(center(spot), center(other)) > spot.width * 0.95)
  }
}

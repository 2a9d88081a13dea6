import test_tabs { BoundingBox, BrowserTab, css, open_blank_tab }
import ./setter { Level }

with test_tabs

fn open_at(level: Level, width: Int) -> BrowserTab {
  tab = open_blank_tab()
  tab.set_reduced_motion(true)
  tab.resize(width, 800)
  tab.visit("/?tray={level.name}&handful=5")
  tab
}

fn center(box: BoundingBox) -> (F64, F64) { (box.x + box.width / 2.0, box.y + box.height / 2.0) }

fn distance(a: (F64, F64), b: (F64, F64)) -> F64 { (a.0 - b.0).hypot(a.1 - b.1) }

test "each number is drawn midway between its own two compartments" {
  tab = open_at(:workbasket, each(390, 1280))
  dividers = setter.set(:workbasket, 5).puzzle.dividers
  expect tab.texts(css(".count")) == dividers.map(it => "{it.count}")

  centers = tab.bounding_boxes(css(".compartment")).map(center)
  for index, box in tab.bounding_boxes(css(".count")) {
    (a, b) = (centers[dividers[index].first], centers[dividers[index].second])
    expect distance(center(box), ((a.0 + b.0) / 2.0, (a.1 + b.1) / 2.0)) < 1.0
  }
}

test "the largest tray fits the screen, and no button in the tin hides another" {
  set_time_limit(2m)
  tab = open_at(:heirloom, each(320, 390, 768, 850, 1280))
  expect not tab.overflows_horizontally(css("html"))
  spots = tab.bounding_boxes(css(".spot"))
  for index, spot in spots {
    expect spots[..index].all(other => distance(center(spot), center(other)) > spot.width * 0.95)
  }
}

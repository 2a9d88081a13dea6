// Questions about layout, for the page tests to share.
import test_tabs { BoundingBox }

pub fn encloses(outer: BoundingBox, inner: BoundingBox) -> Bool {
  outer.x <= inner.x
    and outer.y <= inner.y
    and inner.x + inner.width <= outer.x + outer.width
    and inner.y + inner.height <= outer.y + outer.height
}

pub fn are_apart(boxes: [BoundingBox]) -> Bool {
  for index, box in boxes {
    if boxes[..index].any(other => box.overlaps(other)) { return false }
  }

  true
}

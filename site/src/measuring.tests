// Questions about layout that the page tests share. They move a test to Chromium.
import test_tabs { BoundingBox, BrowserTab }

// Resizes the window, and returns its box.
pub fn resize(tab: BrowserTab, width: Int, height: Int) -> BoundingBox {
  tab.resize(width, height)
  BoundingBox { x: 0.0, y: 0.0, width: F64(width), height: F64(height) }
}

// The slack is there because layout is in fractions of a pixel, but scrolling is in whole ones.
pub fn is_inside(inner: BoundingBox, outer: BoundingBox, slack: F64 = 0.5) -> Bool {
  inner.x >= outer.x - slack
    and inner.y >= outer.y - slack
    and inner.x + inner.width <= outer.x + outer.width + slack
    and inner.y + inner.height <= outer.y + outer.height + slack
}

pub fn expect_no_overlaps(boxes: [BoundingBox]) {
  for i, box in boxes { expect not boxes[..i].any(earlier => earlier.overlaps(box)) }
}

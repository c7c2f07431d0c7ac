// On a laptop or a phone, all that the page has for the player can be read and reached.
import test_tabs { BoundingBox, BrowserTab, css }
import ./playing { answer, sit_down }

with test_tabs

// Resizes the window, and returns its box.
fn resize(tab: BrowserTab, width: Int, height: Int) -> BoundingBox {
  tab.resize(width, height)
  BoundingBox { x: 0.0, y: 0.0, width: F64(width), height: F64(height) }
}

fn is_inside(inner: BoundingBox, outer: BoundingBox) -> Bool {
  // Layout is in fractions of a pixel, but scrolling is in whole ones.
  slack = 0.5
  inner.x >= outer.x - slack
    and inner.y >= outer.y - slack
    and inner.x + inner.width <= outer.x + outer.width + slack
    and inner.y + inner.height <= outer.y + outer.height + slack
}

// Turns the wheel over the picture, where it moves the whole window.
fn scroll_window(tab: BrowserTab, distance: F64) { tab.scroll_by(css("#stage"), 0.0, distance) }

test "after a lost round on a laptop, the notebook can be read beside the report" {
  set_time_limit(2m)
  (invitation, syllable, width, height) = each(
    ("banquet-3", "cho", 1366, 650),
    ("feast-0", "bok", 1366, 650),
    ("feast-0", "bok", 1280, 800),
  )
  tab = sit_down(invitation: invitation)
  window = resize(tab, width, height)
  answer(tab, syllable, syllable, syllable)
  expect tab.bounding_box(css("#notebook")).height >= 240.0
  scroll_window(tab, -5000.0)
  expect is_inside(tab.bounding_box("Try another language"), window)
  tab.click("Remarks")
  tab.click("Latest")
  latest = tab.bounding_box(css(".answers .entry:nth-child(3)"))
  expect is_inside(latest, tab.bounding_box(css("#notebook"))) and is_inside(latest, window)
  scroll_window(tab, 5000.0)
  expect is_inside(tab.bounding_box(css("#notebook")), window)
  expect is_inside(tab.bounding_box(css(".primer li:last-child")), window)
}

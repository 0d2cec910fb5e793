// Measures what Chromium draws on the table, to see that nothing there hides anything else.
import test_tabs { BoundingBox, BrowserTab, css }
import ./playing { open_quietly }

with test_tabs

// Nothing moves in this tab, so each thing is measured where it comes to rest.
fn open_still(number: Int, size: (Int, Int)) -> BrowserTab {
  tab = open_quietly("/?party={number}")
  tab.set_reduced_motion(true)
  tab.resize(size.0, size.1)
  tab
}

const desktop = (1366, 900)
const phone = (360, 640)

// A measured box leaves out the outline, so this adds 2 of the picture's 880 units to each side.
fn outlines(tab: BrowserTab, selector: Str) -> List<BoundingBox> {
  edge = 2.0 * tab.bounding_box(css(".board")).width / 880.0
  tab.bounding_boxes(css(selector)).map(box => BoundingBox {
    x: box.x - edge,
    y: box.y - edge,
    width: box.width + 2.0 * edge,
    height: box.height + 2.0 * edge,
  })
}

// The positions of the first kind of thing that touch any of the second.
fn touching(tab: BrowserTab, these: Str, those: Str) -> List<Size> {
  others = outlines(tab, those)
  var found = List<Size>()
  for index, box in outlines(tab, these) {
    if others.any(other => other.overlaps(box)) { found.push(index) }
  }

  found
}

test "no wish bubble overlaps a name or a hat" {
  set_time_limit(120s)
  tab = open_still(each(1, 8, 16, 18), each(desktop, phone))
  expect touching(tab, ".wish", ".name, .hat") == []
}

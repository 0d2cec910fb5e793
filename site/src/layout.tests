import test_tabs { css }
import ./playing { open_quietly, pick }

with test_tabs

test "the largest party fits a small phone, with its guests large enough to tap" {
  tab = open_quietly("/?party=18")
  tab.resize(340, 640)
  pick(tab, 0)
  pick(tab, 4)
  expect not tab.overflows_horizontally(css("html"))
  expect tab.bounding_boxes(css(".mat")).all(mat => mat.width >= 44.0)
  expect tab.bounding_box("Go!").width >= 44.0
}

test "on a laptop, the whole table shows beside the panel" {
  tab = open_quietly("/?party=18")
  tab.resize(1366, 650)
  board = tab.bounding_box(css(".board"))
  expect board.y + board.height <= 650.0
  expect not board.overlaps(tab.bounding_box(css(".coach")))
}

test "each gift in a forecast is drawn on the mat that it's coming to" {
  tab = open_quietly("/")
  pick(tab, 3)
  pick(tab, 4)
  for seat in 0..5 {
    arrival = tab.bounding_box(css(".arrival[data-seat='{seat}']"))
    expect arrival.overlaps(tab.bounding_box(css("#seat-{seat} .mat")))
  }
}

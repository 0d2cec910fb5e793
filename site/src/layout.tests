// How a party's screen fits windows of each size.
import test_tabs { BrowserTab, css, role }
import ./test_helpers/party_steps { Guest, exchange_by_keys, exchanges_made, pick }
import ./test_helpers/tab_steps { expect_no_sideways_scroll, is_in_window, open_quietly }

with test_tabs

test "the largest party fits a small phone, with its guests large enough to tap" {
  tab = open_quietly("/?party=18")
  tab.resize(340, 640)
  pick(tab, :ada)
  pick(tab, :esme)
  expect_no_sideways_scroll(tab)
  expect tab.bounding_boxes(css(".mat")).all(mat => mat.width >= 44.0)
  expect tab.bounding_box("Go!").width >= 44.0
}

test "on a laptop, the whole table shows beside the panel" {
  tab = open_quietly("/?party=18")
  tab.resize(1366, 650)
  board = tab.bounding_box(css(".board"))
  expect board.y + board.height <= 650.0
  expect not board.overlaps(tab.bounding_box(css(".coach")))
}

test "each gift in a forecast is drawn on the mat that it's coming to" {
  tab = open_quietly("/")
  pick(tab, :dev)
  pick(tab, :esme)
  for seat in 0..5 {
    arrival = tab.bounding_box(css(".arrival[data-seat='{seat}']"))
    expect arrival.overlaps(tab.bounding_box(css("#seat-{seat} .mat")))
  }
}

test "on a phone, the news that a hint found nothing is on the screen" {
  tab = open_quietly("/?party=13")
  tab.resize(360, 640)
  exchange_by_keys(tab, :bo, :ada)
  tab.click("Hint")
  expect tab.has_text(css(".hint"), "No solution was found")
  expect is_in_window(tab, css(".hint"), 640, was_scrolled: true)
}

test "every answer to a hint is on the screen, whatever its size and however it's asked for" {
  set_time_limit(120s)
  (width, height) = each((320, 568), (375, 667), (667, 375), (768, 1024), (1366, 400))
  tab = open_quietly("/?party=13")
  tab.resize(width, height)

  // The first exchange leaves a solution to find, and the second is a dead end.
  for (first, second) in [(Guest.esme, Guest.dev), (:bo, :ada)] {
    for is_by_key in [true, false] {
      tab.reload()
      tab.press("ctrl+z")
      exchange_by_keys(tab, first, second)
      for _ in 0..2 {
        tab.scroll_by(css(".board"), 0.0, -2000.0)
        if is_by_key { tab.press("t") } else { tab.click("Hint") }
        expect is_in_window(tab, css(".hint"), height, was_scrolled: true)
      }
    }
  }
}

test "the notice of a mangled link is on the screen without scrolling" {
  set_time_limit(120s)
  tab = open_quietly("/")
  for (width, height) in [(360, 640), (320, 568), (667, 375), (1366, 650)] {
    tab.resize(width, height)
    for code in ["19", "bedtime-", "2027-02-30"] {
      tab.visit("/?party={code}")
      expect is_in_window(tab, role(:alert), height)
      expect_no_sideways_scroll(tab)
    }
  }
}

fn press_twice_on_spot(tab: BrowserTab, target: Str) {
  tab.point_at(target, 30.0, 20.0)
  for _ in 0..2 {
    tab.pointer_down()
    tab.pointer_up()
  }
}

test "two presses on Undo's spot undo two exchanges of a shared game" {
  (width, height) = each((1280, 900), (360, 640))
  tab = open_quietly("/?party=shared-16#ad-ba")
  if each(false, true) {
    tab.press("ctrl+z")
    tab.visit("/?party=shared-16#hinted-ad-ba")
    expect tab.count(role(:alert)) == 3
  }

  tab.resize(width, height)
  expect tab.bounding_box("Undo").height > 20.0
  press_twice_on_spot(tab, "Undo")
  expect exchanges_made(tab) == 0
}

test "no notice moves the buttons or leaves a gap, and each is on the screen and off the table" {
  set_time_limit(240s)
  (width, height) = each((1280, 900), (360, 640), (320, 568), (667, 375), (768, 1024))
  tab = open_quietly("/?party=1")
  tab.resize(width, height)
  parts = css(".tools button, .board")
  usual = tab.bounding_boxes(parts)
  buttons = tab.bounding_boxes(css(".tools button"))

  // From the second on, the player has an exchange of their own to redo.
  for rest in ["shared-1#ab", "shared-1#hinted-ab", "shared-1#aa", "19"] {
    tab.visit("/?party={rest}")
    expect tab.bounding_boxes(css(".tools button")) == buttons
    expect is_in_window(tab, css(".notice"), height)
    expect_no_sideways_scroll(tab)
    expect not tab.bounding_box(css(".notice")).overlaps(tab.bounding_box(css(".board")))
    exchange_by_keys(tab, :ada, :bo)
    expect not tab.is_visible(css(".notice")) and tab.bounding_boxes(parts) == usual
    while tab.is_enabled("Undo") { tab.click("Undo") }
    tab.scroll_by(css(".board"), 0.0, -2000.0)
  }
}

// A browser scrolls to keep what's at the top of the window still, which may be the table.
test "the buttons stay where they are when the welcome goes from a page that's scrolled" {
  set_time_limit(120s)
  tab = open_quietly("/?party=shared-16#ad-ba")
  tab.resize(360, 640)
  tab.scroll_by(css(".board"), 0.0, each(100.0, 170.0, 240.0))
  buttons = tab.bounding_boxes(css(".tools button"))
  tab.press("ctrl+z")
  expect exchanges_made(tab) == 1 and tab.bounding_boxes(css(".tools button")) == buttons
}

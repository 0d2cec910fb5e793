// Opening a tab, and the steps and questions that suit any screen.
import test_tabs { BrowserTab, css, open_blank_tab, role }
import ./words

// Sound would move a test to Chromium, which is much slower, so most tests play with it off.
pub fn open_quietly(address: Str, browser: Str = "tab", time_zone: Str = "UTC") -> BrowserTab {
  tab = open_blank_tab(browser: browser)
  tab.set_time_zone(time_zone)
  tab.store(:local, "gifts-got-loose.muted", "true")
  tab.visit(address)
  tab
}

pub fn open_on_phone(address: Str, width: Int, browser: Str = "tab") -> BrowserTab {
  tab = open_blank_tab(browser: browser)
  tab.add_touch_screen()
  tab.resize(width, 640)
  tab.visit(address)
  tab
}

// What Share or Share my game has copied, without its origin.
pub fn copied_address(tab: BrowserTab) -> Text {
  tab.copied()?.strip_prefix("https://page.test") else panic("no address was copied")
}

// Opens that address in a new browser.
pub fn send_to_friend(tab: BrowserTab) -> BrowserTab {
  open_quietly(copied_address(tab), browser: "friend")
}

pub fn send_game(tab: BrowserTab) -> BrowserTab {
  tab.click(words.share_game)
  send_to_friend(tab)
}

// A test serves each of its browsers from an origin of its own.
pub const friends_origin = "https://browser-2.page.test"

pub fn press_all(tab: BrowserTab, keys: [Text]) {
  for key in keys { tab.press(key) }
}

pub fn click_all(tab: BrowserTab, targets: [Text]) {
  for target in targets { tab.click(target) }
}

pub fn tab_to_and_press(tab: BrowserTab, target: Str) {
  for _ in 0..60 {
    if tab.is_focused(target) { return tab.press("enter") }
    tab.press("tab")
  }

  panic("Tab never got there")
}

pub fn notices(tab: BrowserTab) -> List<Text> { tab.texts(role(:alert)) }

// A box's edge can fall between pixels, where a window scrolls by whole ones. So the edges of a box
// that was scrolled into view are rounded.
pub fn is_in_window(tab: BrowserTab, target: Str, height: Int, was_scrolled: Bool = false) -> Bool {
  box = tab.bounding_box(target)
  edges = [box.y, box.y + box.height].map(edge => if was_scrolled { edge.round() } else { edge })
  edges.all(edge => 0.0 <= edge <= F64(height))
}

pub fn expect_no_sideways_scroll(tab: BrowserTab, of: Str = "html") {
  expect not tab.overflows_horizontally(css(of))
}

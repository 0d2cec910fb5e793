// Steps and questions for a party's screen.
import test_tabs { BrowserTab, css }
import ../rules/gifts { Gift }
import ./tab_steps { click_all, press_all }

// These are in the order of their seats, and are written out apart from the page's own.
pub type Guest = ada | bo | cleo | dev | esme | finn | gus | hana | ivo

pub fn Guest.seat(self) -> Size { Int(self) }

pub fn Guest.initial(self) -> Text { @name[..1] }

pub fn portrait(guest: Guest) -> Text { css("#seat-{guest.seat()} .portrait") }

pub fn pick(tab: BrowserTab, guest: Guest) { tab.click(portrait(guest)) }

// This leaves the gifts running.
pub fn start_exchange(tab: BrowserTab, first: Guest, second: Guest) {
  click_all(tab, [portrait(first), portrait(second), "Go!"])
}

pub fn exchange(tab: BrowserTab, first: Guest, second: Guest) {
  start_exchange(tab, first, second)
  tab.click("Skip")
}

pub fn exchange_all(tab: BrowserTab, pairs: [(Guest, Guest)]) {
  for (first, second) in pairs { exchange(tab, first, second) }
}

pub fn start_exchange_by_keys(tab: BrowserTab, first: Guest, second: Guest) {
  press_all(tab, [first.initial(), second.initial(), "l"])
}

pub fn exchange_by_keys(tab: BrowserTab, first: Guest, second: Guest) {
  start_exchange_by_keys(tab, first, second)
  tab.press("escape")
}

pub fn follow_hint_by_keys(tab: BrowserTab) { press_all(tab, ["t", "t", "l"]) }

// This drops the pick that the hint makes.
pub fn take_hint(tab: BrowserTab) { press_all(tab, ["t", "escape"]) }

pub fn picked(tab: BrowserTab) -> List<Text> { tab.texts(css(".place[aria-pressed=true]")) }

// The guests who have a badge, the clockwise one first.
pub fn picks_shown(tab: BrowserTab) -> List<Guest> {
  var picks = List<Guest>()
  for direction in ["clockwise", "counterclockwise"] {
    for seat in 0..tab.count(css(".place")) {
      if tab.count(css("#seat-{seat} .badge-{direction}")) > 0 { picks.push(Guest.all[seat]) }
    }
  }

  picks
}

pub fn score(tab: BrowserTab) -> List<Text> { tab.texts(css(".score dd")) }

pub fn exchanges_made(tab: BrowserTab) -> Int {
  shown = score(tab)[0]
  count = shown.to_int() else panic("the count isn't a number")
  expect shown == "{count}"
  count
}

pub fn coach(tab: BrowserTab) -> List<Text> { tab.texts(css(".coach :is(h3, p, li)")) }

// The gift that's drawn on each seat's mat.
pub fn gifts_drawn(tab: BrowserTab) -> List<Gift> {
  List.filled_by(tab.count(css(".place")), seat => {
    mat = tab.attribute(css("#seat-{seat} .mat"), "transform") else panic("no mat")
    name = tab.attribute(css(".present[transform='{mat}']"), "data-gift") else panic("no gift")
    Gift.from_name(name) else panic("no such gift")
  })
}

pub fn stars_shown(tab: BrowserTab, within: Str) -> Text? {
  tab.attribute(css("{within} svg[role=img]"), "aria-label")
}

pub fn solve_by_hints(tab: BrowserTab, exchange_count: Int) {
  for _ in 0..exchange_count { click_all(tab, ["Hint", "Hint", "Go!", "Skip"]) }

  expect tab.is_visible("Everyone’s happy!")
}

// What a screen reader says of each guest whose gift is asleep.
pub fn sleepers(tab: BrowserTab) -> List<Text> {
  List
    .filled_by(tab.count(css(".place")), seat => tab.name_of(css("#seat-{seat}")))
    .filter(said => said.ends_with("asleep"))
}

pub fn choose_party(tab: BrowserTab, number: Int) {
  tab.click("Parties")
  tab.click(css("#party-{number}"))
}

// Measures what Chromium draws on the table, to see that nothing there hides anything else.
import test_tabs { BoundingBox, BrowserTab, css }
import ./rules/campaign { Chapter, parties }
import ./rules/invitation { Invitation }
import ./rules/solver { allowed_pairs }
import ./test_helpers/party_steps { Guest, follow_hint_by_keys }
import ./test_helpers/tab_steps { open_quietly, press_all }

with test_tabs

// Nothing moves in this tab, so each thing is measured where it comes to rest.
fn open_still(number: Int, size: (Int, Int)) -> BrowserTab {
  tab = open_quietly("/?party={number}")
  tab.set_reduced_motion(true)
  tab.resize(size.0, size.1)
  tab
}

const desktop = (1366, 900)
const phone = (360, 640)

// A measured box leaves out the outline, so this adds 2 of the picture's 880 units to each side.
fn outlines(tab: BrowserTab, selector: Str) -> List<BoundingBox> {
  edge = 2.0 * tab.bounding_box(css(".board")).width / 880.0
  tab.bounding_boxes(css(selector)).map(box => BoundingBox {
    x: box.x - edge,
    y: box.y - edge,
    width: box.width + 2.0 * edge,
    height: box.height + 2.0 * edge,
  })
}

// The positions of the first kind of thing that touch any of the second.
fn touching(tab: BrowserTab, these: Str, those: Str) -> List<Size> {
  others = outlines(tab, those)
  var found = List<Size>()
  for index, box in outlines(tab, these) {
    if others.any(other => other.overlaps(box)) { found.push(index) }
  }

  found
}

test "no wish bubble overlaps a name or a hat" {
  set_time_limit(120s)
  tab = open_still(each(1, 8, 16, 18), each(desktop, phone))
  expect touching(tab, ".wish", ".name, .hat") == []
}

// There's a party here for each number of guests.
const every_size = [4, 1, 16, 8, 17, 18]

test "those are all the sizes of table that there are" {
  sizes = every_size.map(number => parties[number - 1].wishes.size)
  dealt = Chapter.all.map(chapter => Invitation.surprise(chapter, 0).party())
  expect (parties + dealt).all(party => sizes.has(party.wishes.size))
}

fn apart(a: BoundingBox, b: BoundingBox) -> F64 {
  (a.x + a.width / 2.0 - b.x - b.width / 2.0).hypot(a.y + a.height / 2.0 - b.y - b.height / 2.0)
}

// Each thing has to be a quarter nearer to its own seat's owner than to any other's.
fn is_plainly_owned(thing: BoundingBox, owner: BoundingBox, owners: [BoundingBox]) -> Bool {
  owners.all(other => other == owner or apart(thing, owner) <= 0.75 * apart(thing, other))
}

fn expect_wishes_clear(tab: BrowserTab) {
  expect touching(tab, ".wish", ".name, .hat, .mat") == []
  expect touching(tab, ".thought", ".name, .hat") == []
  (board, chairs) = (tab.bounding_box(css(".board")), outlines(tab, ".chair"))
  wishes = outlines(tab, ".wish")
  for seat, wish in wishes {
    expect is_plainly_owned(wish, chairs[seat], chairs)
    expect wishes.count(other => other.overlaps(wish)) == 1
    expect wish.x >= board.x and wish.x + wish.width <= board.x + board.width
    expect wish.y >= board.y and wish.y + wish.height <= board.y + board.height
  }
}

test "at every size of table, each wish is in the clear and plainly its own guest's" {
  set_time_limit(120s)
  number = every_size[each(0..every_size.size)]
  tab = open_still(number, each(desktop, phone))
  expect_wishes_clear(tab)

  // A wish that's granted has a tick, which takes more room.
  for _ in 0..parties[number - 1].par { follow_hint_by_keys(tab) }

  expect tab.count(css(".wish .tick")) == tab.count(css(".wish"))
  expect_wishes_clear(tab)
}

// These are all round, so their boxes may overlap at the corners where they don't.
fn expect_discs_apart(tab: BrowserTab, selector: Str) {
  discs = tab.bounding_boxes(css(selector))
  for index, disc in discs {
    for other in discs[..index] {
      expect apart(disc, other) >= (disc.height + other.height) / 2.0
    }
  }
}

test "a runner that laps the table has its picture and every count on show" {
  tab = open_still(8, each(desktop, phone))
  press_all(tab, ["c", "e"])
  expect tab.count(css(".starter")) == 2
  expect_discs_apart(tab, ".starter > circle, .count > circle")
}

// Picks each guest who's awake with the next one, and then the other way round.
fn for_each_forecast(tab: BrowserTab, number: Int, look: fn()) {
  pairs = allowed_pairs(parties[number - 1].start())
  for seat in 0..tab.count(css(".place")) {
    own = pairs.filter(it => it.clockwise == seat)
    pair = own.first_where(it => it.counterclockwise > seat) else own.first() else continue
    tab.press("escape")
    for picked in [seat, pair.counterclockwise] { tab.press(Guest.all[picked].initial()) }
    look()
    tab.press("r")
    look()
  }
}

test "at every size of table, a forecast's counts and runners touch nothing that has to be read" {
  set_time_limit(120s)
  number = every_size[each(0..every_size.size)]
  tab = open_still(number, phone)
  for_each_forecast(tab, number, () => {
    expect_discs_apart(tab, ".starter > circle, .count > circle, .box-number, .go")
  })
}

test "the gifts that would arrive leave the boxes' numbers clear" {
  tab = open_still(18, each(desktop, phone))
  press_all(tab, ["a", "c"])
  expect touching(tab, ".arrival", ".box-number") == []
}

test "at every size of table, each arriving gift is in the clear and plainly at its own mat" {
  set_time_limit(120s)
  number = every_size[each(0..every_size.size)]
  tab = open_still(number, phone)
  mats = outlines(tab, ".mat")
  var seats_seen = Set<Size>()
  for_each_forecast(tab, number, () => {
    if tab.count(css(".arrival")) == 0 { return }
    others = ".box-number, .name, .hat, .wish, .count, .starter > circle, [class^=badge-]"
    expect touching(tab, ".arrival", others) == []
    arrivals = outlines(tab, ".arrival")
    seats = List
      .filled_by(mats.size, seat => Size(seat))
      .filter(seat => tab.count(css(".arrival[data-seat='{seat}']")) > 0)
    for index, arrival in arrivals {
      expect arrivals.count(other => other.overlaps(arrival)) == 1
      expect is_plainly_owned(arrival, mats[seats[index]], mats)
      _ = seats_seen.add(seats[index])
    }
  })

  expect seats_seen.size == parties[number - 1].start().asleep.count(it => not it)
}

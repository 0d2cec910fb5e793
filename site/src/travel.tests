// Daily and surprise parties, and that the address gives the party on show.
import test_tabs { BrowserTab, css, wait }
import ./test_helpers/party_steps { gifts_drawn, solve_by_hints, stars_shown }
import ./test_helpers/tab_steps { click_all, open_quietly }

with test_tabs

test "a surprise party's address gives a friend the same party" {
  tab = open_quietly("/")
  tab.click("Parties")
  tab.click("Surprise me at nap time")
  expect tab.texts(css("h2")) == ["Surprise party"] and tab.count(css(".asleep")) == 2
  friend = open_quietly(tab.address(), browser: "friend")
  expect gifts_drawn(friend) == gifts_drawn(tab)
}

// The rules' own tests run as native code, and these are dealt by the page's JavaScript.
test "the page deals a shared address the party that it first did" {
  expect gifts_drawn(open_quietly("/?party=tea_time-0"))
    == [:robot, :tortoise, :mouse, :duckling, :hare]
  expect gifts_drawn(open_quietly("/?party=bedtime-999999"))
    == [:tortoise, :train, :duckling, :robot, :kitten, :teeth, :hare]
  expect gifts_drawn(open_quietly("/?party=2027-01-09"))
    == [:tortoise, :teeth, :train, :mouse, :puppy, :hare, :duckling]
}

test "one surprise leads to another, and adds no stars to the total" {
  tab = open_quietly("/?party=tea_time-42")
  expect tab.is_visible("Tea time · No. 42")
  solve_by_hints(tab, 2)
  tab.click("Another surprise")
  expect tab.address().starts_with("/?party=tea_time-") and not tab.is_visible("Tea time · No. 42")
  tab.click("Parties")
  expect tab.is_visible("You have 0 of 54 stars.")
  expect tab.stored(:local, "gifts-got-loose.progress") is none
}

test "the last numbered party leads on to a surprise" {
  tab = open_quietly("/?party=18")
  solve_by_hints(tab, 3)
  tab.click("Try a surprise party")
  expect tab.address().starts_with("/?party=bedtime-")
}

test "a daily party leads on to a surprise with the same rules" {
  tab = open_quietly("/?party=2027-01-09")
  solve_by_hints(tab, 2)
  tab.click("Try a surprise party")
  expect tab.address().starts_with("/?party=nap_time-")
}

test "ten surprises in a row are all different" {
  tab = open_quietly("/")
  var addresses = Set<Text>()
  for _ in 0..10 {
    click_all(tab, ["Parties", "Surprise me at tea time"])
    expect addresses.add(tab.address())
  }
}

test "the party of the day keeps its stars" {
  tab = open_quietly("/")
  tab.click("Parties")
  expect stars_shown(tab, "#daily") == "0 of 3 stars"
  tab.click(css("#daily"))
  solve_by_hints(tab, tab.texts(css("#par"))[0].to_int() else panic("no par"))
  tab.click("Parties")
  expect stars_shown(tab, "#daily") == "2 of 3 stars"
}

fn daily_offered(tab: BrowserTab) -> Text? {
  tab.click("Parties")
  address = tab.attribute(css("#daily"), "href")
  tab.click("Close")
  address
}

// A test starts just after 09:00 UTC on 1 March 2027.
test "the party of the day is for the player's own date, when that's behind UTC's" {
  tab = open_quietly("/", time_zone: "Pacific/Honolulu")
  expect daily_offered(tab) == "?party=2027-02-28"
  wait(59m)
  expect daily_offered(tab) == "?party=2027-02-28"
  wait(1m)
  expect daily_offered(tab) == "?party=2027-03-01"
}

test "the party of the day is for the player's own date, when that's ahead of UTC's" {
  tab = open_quietly("/", time_zone: "Pacific/Kiritimati")
  wait(59m)
  expect daily_offered(tab) == "?party=2027-03-01"
  wait(1m)
  expect daily_offered(tab) == "?party=2027-03-02"
}

test "a daily party's address gives a friend in another time zone the same party" {
  for time_zone in ["Pacific/Honolulu", "Pacific/Kiritimati"] {
    tab = open_quietly("/?party=2027-01-09", browser: time_zone, time_zone: time_zone)
    expect tab.is_visible("Nap time · 9 January 2027")
    expect gifts_drawn(tab) == [:tortoise, :teeth, :train, :mouse, :puppy, :hare, :duckling]
  }
}

test "a daily party that's finished after midnight keeps its stars under its own date" {
  tab = open_quietly("/", time_zone: "Pacific/Honolulu")
  tab.click("Parties")
  tab.click(css("#daily"))
  wait(1h)
  solve_by_hints(tab, tab.texts(css("#par"))[0].to_int() else panic("no par"))
  expect tab.stored(:local, "gifts-got-loose.progress") == `{"stars":{"2027-02-28":2}}`
  tab.click("Parties")
  expect stars_shown(tab, "#daily") == "0 of 3 stars"
}

test "a daily party is named for its date" {
  expect open_quietly("/?party=2027-01-09").is_visible("Nap time · 9 January 2027")
}

test "two days with the same rules have different parties" {
  (today, later) = (open_quietly("/?party=2027-01-09"), open_quietly("/?party=2027-01-12"))
  expect gifts_drawn(today) != gifts_drawn(later)
}

test "a player who comes back to the front page can share the party that it shows" {
  tab = open_quietly("/")
  tab.store(:local, "gifts-got-loose.progress", `{"stars":{"1":3,"2":3}}`)
  tab.visit("/")
  expect tab.is_visible("Tea time · Party 3 of 18")
  expect open_quietly(tab.address(), browser: "friend").is_visible("Tea time · Party 3 of 18")
}

fn expect_address_gives_party(tab: BrowserTab, friend: BrowserTab) {
  friend.visit(tab.address())
  caption = css("main header small")
  expect friend.texts(caption) == tab.texts(caption) and gifts_drawn(friend) == gifts_drawn(tab)
}

test "the address gives the party on show, however the player came to it" {
  set_time_limit(120s)
  (tab, friend) = (open_quietly("/"), open_quietly("/", browser: "friend"))
  tab.store(:local, "gifts-got-loose.progress", `{"stars":{"1":3}}`)
  tab.visit(each("/", "/?party=", "/?party=400", "/?party=bedtime-", "/?from=mail", "/?party=3"))
  expect_address_gives_party(tab, friend)
  solve_by_hints(tab, 1)
  match each(0..4) {
    0 => tab.click("Next party")
    1 => click_all(tab, ["Parties", css("#party-9")])
    2 => click_all(tab, ["Parties", css("#daily")])
    else => click_all(tab, ["Parties", "Surprise me at nap time"])
  }

  expect_address_gives_party(tab, friend)
  tab.back()
  expect_address_gives_party(tab, friend)
  tab.reload()
  expect_address_gives_party(tab, friend)
}

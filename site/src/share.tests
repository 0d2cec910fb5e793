import test_tabs { BrowserTab, css, role, wait }
import ./test_helpers/party_steps {
  Guest, exchange, exchange_all, exchange_by_keys, exchanges_made, gifts_drawn, picked, portrait,
  score, sleepers, stars_shown, start_exchange, start_exchange_by_keys, take_hint,
}
import ./test_helpers/tab_steps {
  click_all, copied_address, expect_no_sideways_scroll, friends_origin, is_in_window, notices,
  open_on_phone, open_quietly, press_all, send_game, send_to_friend, tab_to_and_press,
}
import ./test_helpers/words

with test_tabs

test "every kind of party has Share, which copies its address and says so" {
  code = each("16", "2027-01-09", "nap_time-42", "hosted-tea_time-1850-5180")
  tab = open_quietly("/?from=mail&party={code}")
  expect not tab.is_visible(words.copied)
  tab.click("Share")
  expect tab.copied() == "https://page.test/?party={code}"
  expect tab.is_visible(words.copied) and not tab.is_visible(role(:dialog))
}

test "a shared address has the title, whatever is in it" {
  title = "a%2Bb%20%26%23%2541%3F%3D%2F..%5C%F0%9F%8E%82"
  tab = open_quietly("/?party=hosted-tea_time-1850-5180&title={title}")
  tab.click("Share")
  friend = send_to_friend(tab)
  expect friend.texts(css("h2")) == [`a+b &#%41?=/..\🎂`]
    and gifts_drawn(friend) == gifts_drawn(tab)
}

data NoClipboard {}

NoClipboard is Copier {
  fn write(self, _text: Str) -> Copier.write { :refused }
}

test "a browser that can't copy shows the address" with Copier = NoClipboard {} {
  tab = open_quietly("/?party=16")
  tab.click("Share")
  expect tab.value(role(:field)) == "https://page.test/?party=16" and tab.is_focused(role(:field))
  press_all(tab, ["a", "escape"])
  expect not tab.is_visible(words.copied) and picked(tab) == [] and tab.is_focused("Share")
}

test "a friend can finish a shared game at par, for three stars unless its sender took a hint" {
  tab = open_quietly("/?party=16")
  (was_hinted, stars) = each((false, 3), (true, 2))
  if was_hinted { take_hint(tab) }

  exchange(tab, :ada, :dev)
  friend = send_game(tab)
  expect tab.is_visible(words.copied)
    and tab.address() == "/?party=16"
    and not tab.is_visible(words.welcome)
  expect friend.is_visible(words.welcome) and score(friend) == ["1", "3", "0 of 6"]
  expect gifts_drawn(friend) == [:duckling, :puppy, :kitten, :mouse, :racer, :robot]
  exchange(friend, :bo, :ada)
  expect not friend.is_visible(words.welcome)
  exchange(friend, :bo, :ada)
  expect exchanges_made(friend) == 3 and stars_shown(friend, ".coach") == "{stars} of 3 stars"
}

test "a hint's cost is passed from friend to friend, until the party is won and started again" {
  tab = open_quietly("/?party=18")
  take_hint(tab)
  exchange(tab, :ada, :esme)
  friend = send_game(tab)
  expect exchanges_made(friend) == 1 and notices(friend) == [words.welcome, words.cost]
  exchange(friend, :ada, :finn)
  expect not friend.is_visible(words.cost)

  friend.click(words.share_game)
  address = friend.copied()?.strip_prefix(friends_origin) else panic("no address was copied")
  third = open_quietly(address, browser: "third")
  expect third.is_visible(words.cost)
  exchange(third, :esme, :hana)
  expect exchanges_made(third) == 3 and stars_shown(third, ".coach") == "2 of 3 stars"
  third.click("Restart")
  exchange_all(third, [(:ada, :esme), (:ada, :finn), (:esme, :hana)])
  expect stars_shown(third, ".coach") == "3 of 3 stars"
}

test "an address from before hints were shared costs nothing" {
  tab = open_quietly("/?party=shared-18#ae-af")
  expect notices(tab) == [words.welcome]
  exchange(tab, :esme, :hana)
  expect stars_shown(tab, ".coach") == "3 of 3 stars"
}

test "a look at a game with a hint's cost costs your own game nothing" {
  tab = open_quietly("/?party=4")
  take_hint(tab)
  exchange(tab, :ada, :cleo)
  friend = send_game(tab)
  expect friend.is_visible(words.cost)
  friend.visit("/?party=4")
  exchange_all(friend, [(:ada, :cleo), (:cleo, :dev)])
  expect stars_shown(friend, ".coach") == "3 of 3 stars"
}

test "a hint that found nothing costs a friend nothing" {
  tab = open_quietly("/?party=13")
  exchange(tab, :bo, :ada)
  tab.click("Hint")
  friend = send_game(tab)
  expect notices(friend) == [words.welcome]
  friend.click("Restart")
  exchange_all(friend, [(:bo, :dev), (:cleo, :ada)])
  expect stars_shown(friend, ".coach") == "3 of 3 stars"
}

test "a friend's game that's passed on carries the cost of a hint in your own" {
  tab = open_quietly(each("/?party=4", "/?party=shared-4#ac"))
  tab.click("Hint")
  for address in ["/?party=5", "/?party=shared-4#ac"] { tab.visit(address) }
  friend = send_game(tab)
  exchange(friend, :cleo, :dev)
  expect stars_shown(friend, ".coach") == "2 of 3 stars"
}

test "exchanges that were undone aren't shared, and Share still gives the party's start" {
  tab = open_quietly("/?party=4")
  exchange(tab, :ada, :cleo)
  exchange(tab, :ada, :bo)
  tab.click("Undo")
  friend = send_game(tab)
  expect exchanges_made(friend) == 1
    and gifts_drawn(friend)[0] == :robot
    and friend.is_disabled("Redo")
  friend.click("Share")
  expect friend.copied() == "{friends_origin}/?party=4"
  friend.click("Undo")
  expect exchanges_made(friend) == 0 and gifts_drawn(friend)[0] == :mouse
  click_all(friend, ["Redo", "Share"])
  expect friend.copied() == "{friends_origin}/?party=4"
}

test "Share my game is enabled just while there's an exchange and no win" {
  tab = open_quietly("/?party=4")
  expect tab.is_disabled(words.share_game)
  exchange(tab, :ada, :cleo)
  expect tab.is_enabled(words.share_game)
  tab.click("Undo")
  expect tab.is_disabled(words.share_game)
  tab.click("Redo")
  expect tab.is_enabled(words.share_game)
  start_exchange(tab, :cleo, :dev)
  expect tab.is_visible("They’re loose!") and tab.is_disabled(words.share_game)
  tab.click("Skip")
  expect tab.is_visible("Everyone’s happy!") and tab.is_disabled(words.share_game)
}

test "a hosted party's game is shared with its title" {
  tab = open_quietly("/?party=hosted-tea_time-1850-5180&title=Zo%C3%AB%20%26%20Bo")
  exchange(tab, :ada, :bo)
  friend = send_game(tab)
  expect friend.texts(css("h2")) == ["Zoë & Bo"] and score(friend) == ["1", "2", "2 of 4"]
  exchange(friend, :cleo, :bo)
  expect friend.is_visible("Everyone’s happy!") and friend.texts(css("h2")) == ["Zoë & Bo"]
}

test "every kind of party's game can be shared, and passed on" {
  (code, title) = each(
    ("16", ""),
    ("2027-03-01", ""),
    ("bedtime-42", ""),
    ("hosted-tea_time-1850-5180", "&title=%23ab%26"),
  )
  tab = open_quietly("/?from=mail&party={code}{title}")
  exchange(tab, :bo, :dev)
  friend = send_game(tab)
  expect tab.copied() == "https://page.test/?party=shared-{code}{title}#bd"
  expect gifts_drawn(friend) == gifts_drawn(tab) and sleepers(friend) == sleepers(tab)
  expect score(friend) == score(tab) and friend.texts(css("h2")) == tab.texts(css("h2"))
  friend.click(words.share_game)
  expect friend.copied() == "{friends_origin}/?party=shared-{code}{title}#bd"
}

test "a dead end is shared with its sleepers, and Restart goes to the party's start" {
  tab = open_quietly("/?party=13")
  exchange(tab, :bo, :ada)
  friend = send_game(tab)
  expect sleepers(friend) == [
    "Bo is happy with the duckling, which is asleep",
    "Dev is happy with the robot, which is asleep",
    "Esme is happy with the tortoise, which is asleep",
  ]

  friend.click("Hint")
  expect friend.has_text(css(".hint"), "No solution was found")
  friend.click("Restart")
  expect exchanges_made(friend) == 0 and sleepers(friend) == []
  exchange(friend, :bo, :dev)
  exchange(friend, :cleo, :ada)
  expect friend.is_visible("Everyone’s happy!") and exchanges_made(friend) == 2
}

test "a game of 200 exchanges is shared whole" {
  set_time_limit(240s)
  tab = open_quietly("/?party=4")
  for _ in 0..200 { start_exchange_by_keys(tab, :ada, :bo) }

  friend = send_game(tab)
  expect exchanges_made(friend) == 200
    and gifts_drawn(friend) == [:mouse, :duckling, :robot, :tortoise]
  exchange(friend, :ada, :cleo)
  exchange(friend, :cleo, :bo)
  expect stars_shown(friend, ".coach") == "1 of 3 stars"
}

test "a game far too long for a server to take in an address is shared whole" {
  set_time_limit(120s)
  address = "/?party=shared-4#{List.filled(10_000, "ab").join("-")}"
  tab = open_quietly(address)
  expect exchanges_made(tab) == 10000
  tab.click(words.share_game)
  expect copied_address(tab) == address
}

test "a browser that can't copy shows the game's address" with Copier = NoClipboard {} {
  tab = open_quietly("/?party=16")
  exchange(tab, :ada, :dev)
  tab.click(words.share_game)
  expect tab.value(role(:field)) == "https://page.test/?party=shared-16#ad"
  expect tab.is_visible("Share this game") and tab.is_focused(role(:field))
  tab.press("escape")
  expect not tab.is_visible(words.copied) and tab.is_focused(words.share_game)
}

fn exchange_by_touch(tab: BrowserTab, first: Guest, second: Guest) {
  for target in [portrait(first), portrait(second), "Go!"] {
    tab.tap(target)
    expect_no_sideways_scroll(tab)
  }

  wait(30s)
}

test "a game can be shared and finished by touch on a small phone" {
  set_time_limit(240s)
  tab = open_on_phone("/?party=16", 360)
  tab.set_frame_rate(4)
  exchange_by_touch(tab, :ada, :dev)
  tab.tap(words.share_game)
  expect tab.is_visible(words.copied)
  expect not tab.bounding_box(css(".toast")).overlaps(tab.bounding_box(words.share_game))
  expect_no_sideways_scroll(tab)

  friend = open_on_phone(copied_address(tab), 360, browser: "friend")
  friend.set_frame_rate(4)
  expect notices(friend) == [words.welcome]
  expect is_in_window(friend, role(:alert), 640)
  expect_no_sideways_scroll(friend)
  for _ in 0..2 { exchange_by_touch(friend, :bo, :ada) }
  expect stars_shown(friend, ".coach") == "3 of 3 stars"
}

test "a game can be shared and finished by keyboard alone" {
  set_time_limit(120s)
  tab = open_quietly("/?party=16")
  exchange_by_keys(tab, :ada, :dev)
  tab_to_and_press(tab, words.share_game)
  friend = send_to_friend(tab)
  expect friend.is_visible(words.welcome)
  start_exchange_by_keys(friend, :bo, :ada)
  exchange_by_keys(friend, :bo, :ada)
  expect stars_shown(friend, ".coach") == "3 of 3 stars"

  // Undo disables the button that has the focus, and the keys have to go on working.
  press_all(tab, ["ctrl+z", "ctrl+shift+z"])
  expect exchanges_made(tab) == 1
}

test "How to play explains Share my game" {
  tab = open_quietly("/?party=4")
  tab.press("?")
  expect tab.has_text(css("dialog"), "Share my game copies an address")
  expect tab.has_text(css("dialog"), "it costs them that star too")
  expect tab.has_text(css("dialog"), "Open my game takes you back to yours")
}

// Opening a game that a friend has shared, and playing on from it.
import test_tabs { BrowserTab, css, role, wait }
import ./test_helpers/party_steps {
  Guest, choose_party, exchange, exchange_by_keys, exchanges_made, follow_hint_by_keys, gifts_drawn,
  picked, portrait, score, sleepers, stars_shown, start_exchange, start_exchange_by_keys,
}
import ./test_helpers/tab_steps {
  click_all, copied_address, expect_no_sideways_scroll, is_in_window, notices, open_on_phone,
  open_quietly, press_all, send_game, send_to_friend, tab_to_and_press,
}
import ./test_helpers/words

with test_tabs

test "a shared game opens with its exchanges made, and nothing running" {
  tab = open_quietly("/?party=shared-16#ad-ba")
  expect notices(tab) == [words.welcome] and not tab.is_visible("They’re loose!")
  expect score(tab) == ["2", "3", "2 of 6"] and tab.is_disabled("Redo")
  expect sleepers(tab) == [
    "Dev is happy with the race car, which is asleep",
    "Finn is happy with the puppy, which is asleep",
  ]

  for count in [1, 0] {
    tab.click("Undo")
    expect exchanges_made(tab) == count
  }
}

test "the welcome lasts until an exchange, Undo or Restart, and then a reload keeps the change" {
  tab = open_quietly("/?party=shared-16#ad")
  press_all(tab, ["t", "a", "r", "escape", "l", "ctrl+shift+z", "?", "escape"])

  choose_party(tab, 16)
  wait(1m)
  expect notices(tab) == [words.welcome] and exchanges_made(tab) == 1
  tab.reload()
  expect notices(tab) == [words.welcome] and exchanges_made(tab) == 1

  (step, count) = each(("Go!", 2), ("Undo", 0), ("Restart", 0))
  if step == "Go!" { start_exchange(tab, :bo, :ada) } else { tab.click(step) }
  expect notices(tab) == [] and tab.address() == "/?party=16"
  expect tab.is_visible("They’re loose!") == (step == "Go!")
  tab.reload()
  expect notices(tab) == [] and exchanges_made(tab) == count
  expect tab.is_enabled("Redo") == (step == "Undo")
}

test "your own game outlasts a look at a friend's, and gives way once you play in that" {
  tab = open_quietly("/?party=4")
  for _ in 0..3 { exchange(tab, :ada, :bo) }
  own = gifts_drawn(tab)
  tab.visit("/?party=shared-4#ac")
  expect score(tab) == ["1", "2", "2 of 4"]

  // The same exchange breaks the rules at party 7, which Back is about to pass through.
  for number in [7, 4] {
    choose_party(tab, number)
    expect notices(tab) == []
  }

  expect exchanges_made(tab) == 3 and gifts_drawn(tab) == own
  for _ in 0..2 { tab.back() }
  expect notices(tab) == [words.welcome, words.warning] and exchanges_made(tab) == 1
  exchange(tab, :ada, :bo)
  for number in [5, 4] { choose_party(tab, number) }
  expect exchanges_made(tab) == 2
}

test "a friend's link says that you have a game of your own, and leads back to it" {
  (code, title) = each(("4", ""), ("hosted-tea_time-1850-5180", "&title=Zo%C3%AB"))
  link = "/?party=shared-{code}{title}#ab"
  tab = open_quietly(link)
  expect notices(tab) == [words.welcome] and not tab.is_visible(words.offer)
  for _ in 0..3 { exchange(tab, :ada, :bo) }
  own = gifts_drawn(tab)
  tab.visit(link)
  expect exchanges_made(tab) == 1 and notices(tab) == [words.welcome, words.warning]
  tab.click(words.offer)
  expect tab.address() == "/?party={code}{title}"
    and exchanges_made(tab) == 4
    and gifts_drawn(tab) == own
  expect notices(tab) == [] and not tab.is_visible(words.offer)
  tab.back()
  expect exchanges_made(tab) == 1 and notices(tab) == [words.welcome, words.warning]
}

test "your own game can be opened by touch on a small phone, and by keyboard alone" {
  set_time_limit(120s)
  is_phone = each(true, false)
  link = "/?party=shared-4#ab"
  tab = if is_phone { open_on_phone(link, 360) } else { open_quietly(link) }
  for _ in 0..3 { exchange_by_keys(tab, :ada, :bo) }

  tab.visit(link)
  if is_phone {
    expect_no_sideways_scroll(tab)
    tab.tap(words.offer)
  } else {
    tab_to_and_press(tab, words.offer)
  }

  expect tab.address() == "/?party=4" and exchanges_made(tab) == 4 and notices(tab) == []

  // The button that had the focus has gone, and the keys have to go on working.
  tab.press("ctrl+z")
  expect exchanges_made(tab) == 3
  for _ in 0..2 {
    tab.back()
    expect notices(tab) == [words.welcome, words.warning]
    tab_to_and_press(tab, words.offer)
  }
}

test "a kept game that's damaged isn't offered" {
  tab = open_quietly("/?party=4")
  exchange(tab, :ada, :bo)
  key = "gifts-got-loose.game.4"
  tab.store(:local, key, tab.stored(:local, key)?.replace(`"clockwise":0`, `"clockwise":1`))
  tab.visit("/?party=shared-4#ab")
  expect notices(tab) == [words.welcome] and not tab.is_visible(words.offer)
}

// A test starts on 1 March 2027.
test "choosing the open party from the list leaves a shared game be, whatever kind it is" {
  (code, link) = each(
    ("4", "#party-4"),
    ("2027-03-01", "#daily"),
    ("hosted-tea_time-1850-5180", "#your-parties a"),
  )
  tab = open_quietly("/?party={code}")
  follow_hint_by_keys(tab)
  tab.press("ctrl+z")
  tab.visit("/?party=shared-{code}#bd")
  click_all(tab, ["Parties", css(link)])
  expect notices(tab) == [words.welcome, words.warning] and exchanges_made(tab) == 1
  expect tab.address() == "/?party=shared-{code}#bd"
}

test "the game follows the address, even when the party stays the same" {
  tab = open_quietly("/?party=shared-4#ac")
  tab.press("a")
  tab.visit("/?party=shared-4#ab-ab")
  expect notices(tab) == [words.welcome] and exchanges_made(tab) == 2 and picked(tab) == []
  exchange(tab, :ada, :bo)
  tab.back()
  expect notices(tab) == [words.welcome, words.warning] and score(tab) == ["1", "2", "2 of 4"]
  tab.forward()
  expect notices(tab) == [] and exchanges_made(tab) == 3
  tab.back()
  tab.visit("/?party=shared-4#aa")
  expect notices(tab) == [words.refusal] and exchanges_made(tab) == 3
  tab.back()
  expect notices(tab) == [words.welcome, words.warning] and exchanges_made(tab) == 1
}

test "a hosted party isn't listed for its shared exchanges, but only for one of your own" {
  tab = open_quietly("/?party=shared-hosted-tea_time-1850-5180&title=Zo%C3%AB#ab")
  click_all(tab, ["Undo", "Redo", "Parties"])
  expect tab.texts(css("#your-parties b")) == []
  expect tab.address() == "/?party=hosted-tea_time-1850-5180&title=Zo%C3%AB"
  tab.click("Close")
  exchange(tab, :cleo, :bo)
  tab.click("Parties")
  expect tab.texts(css("#your-parties b")) == ["Zoë"]
  expect stars_shown(tab, "#your-parties") == "3 of 3 stars"
}

// At party 7, Cleo's gift is asleep, there's no Gus, and Bo then Finn wins.
test "exchanges that are malformed, break the rules or win aren't made, and the page says so" {
  set_time_limit(120s)
  tab = open_quietly("/?party=7")
  start = gifts_drawn(tab)
  for exchanges in ["#ac", "#aa", "#ag", "#bf", "#ab-ac", "#ab-", "#AB", "#a%FF", "#", ""] {
    tab.visit("/?party=shared-7{exchanges}")
    expect notices(tab) == [words.refusal] and tab.address() == "/?party=7"
    expect gifts_drawn(tab) == start and exchanges_made(tab) == 0 and tab.is_disabled("Redo")
    tab.click("Parties")
    expect stars_shown(tab, "#party-7") == "0 of 3 stars"
  }
}

test "a refused game gives your own, and its notice stays until an exchange or leaving" {
  tab = open_quietly("/?party=4")
  exchange(tab, :ada, :cleo)
  tab.visit("/?party=shared-4#aa")
  expect score(tab) == ["1", "2", "2 of 4"]
  click_all(tab, ["Hint", "Undo", "Redo", "Restart"])
  choose_party(tab, 4)
  wait(1m)
  expect notices(tab) == [words.refusal]

  if each(true, false) {
    start_exchange(tab, :ada, :bo)
  } else {
    choose_party(tab, 2)
    expect notices(tab) == []
    tab.back()
  }

  expect tab.is_visible("Tea time · Party 4 of 18") and notices(tab) == []
}

test "an address that names no party gets the usual notice, whatever its exchanges" {
  tab = open_quietly("/?party=1")
  start = gifts_drawn(tab)
  for rest in [
    "19#ab",
    "19#aa",
    "#ab",
    "shared-1#ab",
    "hosted-tea_time-1850-5180&title={"x".repeat(31)}#ab",
  ] {
    tab.visit("/?party=shared-{rest}")
    expect notices(tab) == [words.no_party] and tab.address() == "/?party=1"
    expect gifts_drawn(tab) == start and exchanges_made(tab) == 0
  }
}

test "a fragment means nothing in a party's own address" {
  tab = open_quietly(each("/?party=4#ac", "/?party=4#aa", "/#ab"))
  expect notices(tab) == [] and exchanges_made(tab) == 0
}

test "an address that's written oddly gives the usual party, and is passed on in the usual form" {
  tab = open_quietly("/?party=shared-016&title=Mine#ad")
  expect tab.texts(css("h2")) == ["Midnight feast"] and exchanges_made(tab) == 1
  tab.click(words.share_game)
  expect tab.copied() == "https://page.test/?party=shared-16#ad"
  tab.click("Undo")
  expect tab.address() == "/?party=16"
  tab.visit("/?party=16")
  expect exchanges_made(tab) == 0 and tab.is_enabled("Redo")
}

test "a hosted party's game is shared with its title" {
  tab = open_quietly("/?party=hosted-tea_time-1850-5180&title=Zo%C3%AB%20%26%20Bo")
  exchange(tab, :ada, :bo)
  friend = send_game(tab)
  expect friend.texts(css("h2")) == ["Zoë & Bo"] and score(friend) == ["1", "2", "2 of 4"]
  exchange(friend, :cleo, :bo)
  expect friend.is_visible("Everyone’s happy!") and friend.texts(css("h2")) == ["Zoë & Bo"]
}

test "a dead end is shared with its sleepers, and Restart goes to the party's start" {
  tab = open_quietly("/?party=13")
  exchange(tab, :bo, :ada)
  friend = send_game(tab)
  expect sleepers(friend) == [
    "Bo is happy with the duckling, which is asleep",
    "Dev is happy with the robot, which is asleep",
    "Esme is happy with the tortoise, which is asleep",
  ]

  friend.click("Hint")
  expect friend.has_text(css(".hint"), "No solution was found")
  friend.click("Restart")
  expect exchanges_made(friend) == 0 and sleepers(friend) == []
  exchange(friend, :bo, :dev)
  exchange(friend, :cleo, :ada)
  expect friend.is_visible("Everyone’s happy!") and exchanges_made(friend) == 2
}

test "a game of 200 exchanges is shared whole" {
  set_time_limit(240s)
  tab = open_quietly("/?party=4")
  for _ in 0..200 { start_exchange_by_keys(tab, :ada, :bo) }

  friend = send_game(tab)
  expect exchanges_made(friend) == 200
    and gifts_drawn(friend) == [:mouse, :duckling, :robot, :tortoise]
  exchange(friend, :ada, :cleo)
  exchange(friend, :cleo, :bo)
  expect stars_shown(friend, ".coach") == "1 of 3 stars"
}

fn exchange_by_touch(tab: BrowserTab, first: Guest, second: Guest) {
  for target in [portrait(first), portrait(second), "Go!"] {
    tab.tap(target)
    expect_no_sideways_scroll(tab)
  }

  wait(30s)
}

test "a game can be shared and finished by touch on a small phone" {
  set_time_limit(240s)
  tab = open_on_phone("/?party=16", 360)
  tab.set_frame_rate(4)
  exchange_by_touch(tab, :ada, :dev)
  tab.tap(words.share_game)
  expect tab.is_visible(words.copied)
  expect not tab.bounding_box(css(".toast")).overlaps(tab.bounding_box(words.share_game))
  expect_no_sideways_scroll(tab)

  friend = open_on_phone(copied_address(tab), 360, browser: "friend")
  friend.set_frame_rate(4)
  expect notices(friend) == [words.welcome]
  expect is_in_window(friend, role(:alert), 640)
  expect_no_sideways_scroll(friend)
  for _ in 0..2 { exchange_by_touch(friend, :bo, :ada) }
  expect stars_shown(friend, ".coach") == "3 of 3 stars"
}

test "a game can be shared and finished by keyboard alone" {
  set_time_limit(120s)
  tab = open_quietly("/?party=16")
  exchange_by_keys(tab, :ada, :dev)
  tab_to_and_press(tab, words.share_game)
  friend = send_to_friend(tab)
  expect friend.is_visible(words.welcome)
  start_exchange_by_keys(friend, :bo, :ada)
  exchange_by_keys(friend, :bo, :ada)
  expect stars_shown(friend, ".coach") == "3 of 3 stars"

  // Undo disables the button that has the focus, and the keys have to go on working.
  press_all(tab, ["ctrl+z", "ctrl+shift+z"])
  expect exchanges_made(tab) == 1
}

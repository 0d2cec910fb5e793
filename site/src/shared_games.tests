// Opening a game that a friend has shared, and playing on from it.
import test_tabs { css, wait }
import ./test_helpers/party_steps {
  choose_party, exchange, exchange_all, exchange_by_keys, exchanges_made, follow_hint_by_keys,
  gifts_drawn, picked, score, sleepers, stars_shown, start_exchange,
}
import ./test_helpers/tab_steps {
  click_all, expect_no_sideways_scroll, notices, open_on_phone, open_quietly, press_all,
  tab_to_and_press,
}
import ./test_helpers/words

with test_tabs

test "a shared game opens with its exchanges made, and nothing running" {
  tab = open_quietly("/?party=shared-16#ad-ba")
  expect notices(tab) == [words.welcome] and not tab.is_visible("They’re loose!")
  expect score(tab) == ["2", "3", "2 of 6"] and tab.is_disabled("Redo")
  expect sleepers(tab) == [
    "Dev is happy with the race car, which is asleep",
    "Finn is happy with the puppy, which is asleep",
  ]

  for count in [1, 0] {
    tab.click("Undo")
    expect exchanges_made(tab) == count
  }
}

test "the welcome lasts until an exchange, Undo or Restart, and then a reload keeps the change" {
  tab = open_quietly("/?party=shared-16#ad")
  press_all(tab, ["t", "a", "r", "escape", "l", "ctrl+shift+z", "?", "escape"])

  choose_party(tab, 16)
  wait(1m)
  expect notices(tab) == [words.welcome] and exchanges_made(tab) == 1
  tab.reload()
  expect notices(tab) == [words.welcome] and exchanges_made(tab) == 1

  (step, count) = each(("Go!", 2), ("Undo", 0), ("Restart", 0))
  if step == "Go!" { start_exchange(tab, :bo, :ada) } else { tab.click(step) }
  expect notices(tab) == [] and tab.address() == "/?party=16"
  expect tab.is_visible("They’re loose!") == (step == "Go!")
  tab.reload()
  expect notices(tab) == [] and exchanges_made(tab) == count
  expect tab.is_enabled("Redo") == (step == "Undo")
}

test "your own game outlasts a look at a friend's, and gives way once you play in that" {
  tab = open_quietly("/?party=4")
  for _ in 0..3 { exchange(tab, :ada, :bo) }
  own = gifts_drawn(tab)
  tab.visit("/?party=shared-4#ac")
  expect score(tab) == ["1", "2", "2 of 4"]

  // The same exchange breaks the rules at party 7, which Back is about to pass through.
  for number in [7, 4] {
    choose_party(tab, number)
    expect notices(tab) == []
  }

  expect exchanges_made(tab) == 3 and gifts_drawn(tab) == own
  for _ in 0..2 { tab.back() }
  expect notices(tab) == [words.welcome, words.warning] and exchanges_made(tab) == 1
  exchange(tab, :ada, :bo)
  for number in [5, 4] { choose_party(tab, number) }
  expect exchanges_made(tab) == 2
}

test "a friend's link says that you have a game of your own, and leads back to it" {
  (code, title) = each(("4", ""), ("hosted-tea_time-1850-5180", "&title=Zo%C3%AB"))
  link = "/?party=shared-{code}{title}#ab"
  tab = open_quietly(link)
  expect notices(tab) == [words.welcome] and not tab.is_visible(words.offer)
  for _ in 0..3 { exchange(tab, :ada, :bo) }
  own = gifts_drawn(tab)
  tab.visit(link)
  expect exchanges_made(tab) == 1 and notices(tab) == [words.welcome, words.warning]
  tab.click(words.offer)
  expect tab.address() == "/?party={code}{title}"
    and exchanges_made(tab) == 4
    and gifts_drawn(tab) == own
  expect notices(tab) == [] and not tab.is_visible(words.offer)
  tab.back()
  expect exchanges_made(tab) == 1 and notices(tab) == [words.welcome, words.warning]
}

test "your own game can be opened by touch on a small phone, and by keyboard alone" {
  set_time_limit(120s)
  is_phone = each(true, false)
  link = "/?party=shared-4#ab"
  tab = if is_phone { open_on_phone(link, 360) } else { open_quietly(link) }
  for _ in 0..3 { exchange_by_keys(tab, :ada, :bo) }

  tab.visit(link)
  if is_phone {
    expect_no_sideways_scroll(tab)
    tab.tap(words.offer)
  } else {
    tab_to_and_press(tab, words.offer)
  }

  expect tab.address() == "/?party=4" and exchanges_made(tab) == 4 and notices(tab) == []

  // The button that had the focus has gone, and the keys have to go on working.
  tab.press("ctrl+z")
  expect exchanges_made(tab) == 3
  for _ in 0..2 {
    tab.back()
    expect notices(tab) == [words.welcome, words.warning]
    tab_to_and_press(tab, words.offer)
  }
}

test "a kept game that's damaged isn't offered" {
  tab = open_quietly("/?party=4")
  exchange(tab, :ada, :bo)
  key = "gifts-got-loose.game.4"
  tab.store(:local, key, tab.stored(:local, key)?.replace(`"clockwise":0`, `"clockwise":1`))
  tab.visit("/?party=shared-4#ab")
  expect notices(tab) == [words.welcome] and not tab.is_visible(words.offer)
}

// A test starts on 1 March 2027.
test "choosing the open party from the list leaves a shared game be, whatever kind it is" {
  (code, link) = each(
    ("4", "#party-4"),
    ("2027-03-01", "#daily"),
    ("hosted-tea_time-1850-5180", "#your-parties a"),
  )
  tab = open_quietly("/?party={code}")
  follow_hint_by_keys(tab)
  tab.press("ctrl+z")
  tab.visit("/?party=shared-{code}#bd")
  click_all(tab, ["Parties", css(link)])
  expect notices(tab) == [words.welcome, words.warning] and exchanges_made(tab) == 1
  expect tab.address() == "/?party=shared-{code}#bd"
}

test "the game follows the address, even when the party stays the same" {
  tab = open_quietly("/?party=shared-4#ac")
  tab.press("a")
  tab.visit("/?party=shared-4#ab-ab")
  expect notices(tab) == [words.welcome] and exchanges_made(tab) == 2 and picked(tab) == []
  exchange(tab, :ada, :bo)
  tab.back()
  expect notices(tab) == [words.welcome, words.warning] and score(tab) == ["1", "2", "2 of 4"]
  tab.forward()
  expect notices(tab) == [] and exchanges_made(tab) == 3
  tab.back()
  tab.visit("/?party=shared-4#aa")
  expect notices(tab) == [words.refusal] and exchanges_made(tab) == 3
  tab.back()
  expect notices(tab) == [words.welcome, words.warning] and exchanges_made(tab) == 1
}

test "a hint in a shared game, or in your own at that party, still costs the third star" {
  tab = open_quietly(each("/?party=4", "/?party=shared-4#ac"))
  tab.click("Hint")
  tab.visit("/?party=5")
  tab.visit("/?party=shared-4#ac")
  exchange(tab, :cleo, :dev)
  expect stars_shown(tab, ".coach") == "2 of 3 stars"
}

test "a hint in a shared game leaves your own game's exchanges, and costs it the third star" {
  tab = open_quietly("/?party=16")
  exchange_all(tab, [(:ada, :dev), (:bo, :ada)])
  tab.visit("/?party=shared-16#ab")
  tab.click("Hint")
  expect tab.has_text(css(".hint"), "From here it can be done")
  tab.visit("/?party=16")
  expect exchanges_made(tab) == 2
  exchange(tab, :bo, :ada)
  expect exchanges_made(tab) == 3 and stars_shown(tab, ".coach") == "2 of 3 stars"
}

test "a hint in a shared game costs the third star of a game that you haven't begun" {
  tab = open_quietly("/?party=shared-4#ab")
  tab.click("Hint")
  tab.visit("/?party=4")
  expect exchanges_made(tab) == 0 and tab.is_disabled("Redo")
  exchange_all(tab, [(:ada, :cleo), (:cleo, :dev)])
  expect stars_shown(tab, ".coach") == "2 of 3 stars"
}

test "a hosted party isn't listed for its shared exchanges, but only for one of your own" {
  tab = open_quietly("/?party=shared-hosted-tea_time-1850-5180&title=Zo%C3%AB#ab")
  click_all(tab, ["Undo", "Redo", "Parties"])
  expect tab.texts(css("#your-parties b")) == []
  expect tab.address() == "/?party=hosted-tea_time-1850-5180&title=Zo%C3%AB"
  tab.click("Close")
  exchange(tab, :cleo, :bo)
  tab.click("Parties")
  expect tab.texts(css("#your-parties b")) == ["Zoë"]
  expect stars_shown(tab, "#your-parties") == "3 of 3 stars"
}

// At party 7, Cleo's gift is asleep, there's no Gus, and Bo then Finn wins.
test "exchanges that are malformed, break the rules or win aren't made, and the page says so" {
  set_time_limit(120s)
  tab = open_quietly("/?party=7")
  start = gifts_drawn(tab)
  for exchanges in ["#ac", "#aa", "#ag", "#bf", "#ab-ac", "#ab-", "#AB", "#a%FF", "#", ""] {
    tab.visit("/?party=shared-7{exchanges}")
    expect notices(tab) == [words.refusal] and tab.address() == "/?party=7"
    expect gifts_drawn(tab) == start and exchanges_made(tab) == 0 and tab.is_disabled("Redo")
    tab.click("Parties")
    expect stars_shown(tab, "#party-7") == "0 of 3 stars"
  }
}

test "a refused game gives your own, and its notice stays until an exchange or leaving" {
  tab = open_quietly("/?party=4")
  exchange(tab, :ada, :cleo)
  tab.visit("/?party=shared-4#aa")
  expect score(tab) == ["1", "2", "2 of 4"]
  click_all(tab, ["Hint", "Undo", "Redo", "Restart"])
  choose_party(tab, 4)
  wait(1m)
  expect notices(tab) == [words.refusal]

  if each(true, false) {
    start_exchange(tab, :ada, :bo)
  } else {
    choose_party(tab, 2)
    expect notices(tab) == []
    tab.back()
  }

  expect tab.is_visible("Tea time · Party 4 of 18") and notices(tab) == []
}

test "an address that names no party gets the usual notice, whatever its exchanges" {
  tab = open_quietly("/?party=1")
  start = gifts_drawn(tab)
  for rest in [
    "19#ab",
    "19#aa",
    "#ab",
    "shared-1#ab",
    "hosted-tea_time-1850-5180&title={"x".repeat(31)}#ab",
  ] {
    tab.visit("/?party=shared-{rest}")
    expect notices(tab) == [words.no_party] and tab.address() == "/?party=1"
    expect gifts_drawn(tab) == start and exchanges_made(tab) == 0
  }
}

test "a fragment means nothing in a party's own address" {
  tab = open_quietly(each("/?party=4#ac", "/?party=4#aa", "/#ab"))
  expect notices(tab) == [] and exchanges_made(tab) == 0
}

test "a game that's refused brings no hint's cost" {
  tab = open_quietly("/?party=shared-4#hinted-ac-cd")
  expect notices(tab) == [words.refusal]
    and tab.address() == "/?party=4"
    and exchanges_made(tab) == 0
  exchange_all(tab, [(:ada, :cleo), (:cleo, :dev)])
  expect stars_shown(tab, ".coach") == "3 of 3 stars"
}

test "a friend's hint still costs the third star after Restart and a reload" {
  tab = open_quietly("/?party=shared-4#hinted-ab")
  tab.click("Restart")
  tab.reload()
  expect notices(tab) == [] and tab.address() == "/?party=4" and exchanges_made(tab) == 0
  exchange_all(tab, [(:ada, :cleo), (:cleo, :dev)])
  expect stars_shown(tab, ".coach") == "2 of 3 stars"
}

test "an address that's written oddly gives the usual party, and is passed on in the usual form" {
  tab = open_quietly("/?party=shared-016&title=Mine#ad")
  expect tab.texts(css("h2")) == ["Midnight feast"] and exchanges_made(tab) == 1
  tab.click(words.share_game)
  expect tab.copied() == "https://page.test/?party=shared-16#ad"
  tab.click("Undo")
  expect tab.address() == "/?party=16"
  tab.visit("/?party=16")
  expect exchanges_made(tab) == 0 and tab.is_enabled("Redo")
}

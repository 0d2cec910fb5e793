// Which games the browser keeps, and how they come back.
import test_tabs { BrowserTab, css }
import ./rules/solver { solve }
import ./test_helpers/party_steps {
  Guest, choose_party, exchange, exchange_all, exchanges_made, follow_hint_by_keys, gifts_drawn,
  score, sleepers, solve_by_hints, stars_shown, start_exchange, start_exchange_by_keys, take_hint,
}
import ./test_helpers/tab_steps { click_all, open_quietly, press_all }

with test_tabs

test "a reload keeps the game, with its Undo and Redo, until it's won" {
  tab = open_quietly("/?party=16")
  exchange(tab, :ada, :dev)
  start_exchange(tab, :bo, :ada)
  expect tab.is_visible("They’re loose!")
  tab.reload()
  expect score(tab) == ["2", "3", "2 of 6"]
  expect sleepers(tab) == [
    "Dev is happy with the race car, which is asleep",
    "Finn is happy with the puppy, which is asleep",
  ]

  tab.click("Undo")
  tab.reload()
  expect exchanges_made(tab) == 1 and sleepers(tab) == []
  tab.click("Redo")
  exchange(tab, :bo, :ada)
  expect stars_shown(tab, ".coach") == "3 of 3 stars"
  tab.reload()
  expect exchanges_made(tab) == 0 and tab.is_disabled("Undo") and tab.is_disabled("Redo")
  tab.click("Parties")
  expect stars_shown(tab, "#party-16") == "3 of 3 stars"
}

test "two tabs at different parties keep both games" {
  one = open_quietly("/?party=4")
  exchange(one, :ada, :cleo)
  other = open_quietly("/?party=bedtime-42")
  exchange(other, :bo, :dev)
  for tab in [one, other] { tab.close() }

  fourth = open_quietly("/?party=4")
  expect score(fourth) == ["1", "2", "2 of 4"] and gifts_drawn(fourth)[0] == :robot
  surprise = open_quietly("/?party=bedtime-42")
  expect score(surprise) == ["1", "3", "2 of 7"]
  expect sleepers(surprise).has("Dev is happy with the tortoise, which is asleep")
}

test "a look at another party keeps the game" {
  tab = open_quietly("/?party=4")
  exchange(tab, :ada, :cleo)
  choose_party(tab, 5)
  expect exchanges_made(tab) == 0
  choose_party(tab, 4)
  expect score(tab) == ["1", "2", "2 of 4"]
}

test "of two tabs at the same party, the later change is kept" {
  (one, other) = (open_quietly("/?party=4"), open_quietly("/?party=4"))
  exchange(one, :bo, :dev)
  exchange(other, :ada, :cleo)
  expect gifts_drawn(open_quietly("/?party=4")) == gifts_drawn(other)
  exchange(one, :ada, :bo)
  expect gifts_drawn(open_quietly("/?party=4")) == gifts_drawn(one)
  expect gifts_drawn(one) != gifts_drawn(other)
}

test "a tab that changes nothing leaves another's game alone" {
  (idle, busy) = (open_quietly("/?party=4"), open_quietly("/?party=4"))
  exchange(busy, :ada, :cleo)
  press_all(idle, ["ctrl+z", "ctrl+shift+z", "a", "l", "escape"])
  choose_party(idle, 4)
  idle.close()
  busy.reload()
  expect score(busy) == ["1", "2", "2 of 4"]
}

test "a win that was undone is kept, and Redo wins it again" {
  tab = open_quietly("/?party=1")
  exchange(tab, :dev, :esme)
  tab.click("Undo")
  tab.reload()
  choose_party(tab, 1)
  tab.click("Redo")
  expect stars_shown(tab, ".coach") == "3 of 3 stars"
}

// The guests are given as they're saved, by their seats, so that a test can give a seat that no one
// has.
pub fn kept_text(exchanges: [(Int, Int)], made_count: Int) -> Text {
  pairs = exchanges.map(((a, b)) => "\{\"clockwise\":{a},\"counterclockwise\":{b}}")
  game = "\"exchanges\":[{pairs.join(",")}],\"made_count\":{made_count},\"was_hinted\":false"
  "\{\"turn\":1,\"game\":\{{game}}}"
}

// At party 13, Bo then Dev puts Bo's duckling to sleep, and Cleo then Ada goes on to win.
test "a kept game that's damaged or breaks the rules is dropped, and no stars are lost" {
  set_time_limit(120s)
  key = "gifts-got-loose.game.13"
  tab = open_quietly("/?party=1")
  exchange(tab, :dev, :esme)
  tab.visit("/?party=13")
  fresh = tab.screen()
  exchange(tab, :bo, :dev)
  expect tab.stored(:local, key) == kept_text([(1, 3)], 1)

  for damaged in [
    kept_text([(1, 3), (1, 0)], 2),
    kept_text([(1, 3), (1, 0)], 1),
    kept_text([(1, 3)], 2),
    kept_text([(1, 3)], -1),
    kept_text([(1, 5)], 1),
    kept_text([(-1, 3)], 1),
    kept_text([(2, 2)], 1),
    kept_text([(1, 3), (2, 0)], 2),
    kept_text([(1, 3)], 1)[..30],
    "nonsense",
    "",
    "null",
    "[]",
  ] {
    tab.store(:local, key, damaged)
    tab.reload()
    expect tab.screen() == fresh and tab.is_disabled("Undo") and tab.is_disabled("Redo")
  }

  exchange(tab, :bo, :dev)
  tab.reload()
  expect exchanges_made(tab) == 1
  tab.click("Parties")
  expect stars_shown(tab, "#party-1") == "3 of 3 stars"
    and tab.is_visible("You have 3 of 54 stars.")
}

test "a kept game that goes on after a win is dropped" {
  tab = open_quietly("/?party=1")
  tab.store(:local, "gifts-got-loose.game.1", kept_text([(3, 4), (0, 1)], 2))
  tab.reload()
  expect exchanges_made(tab) == 0
}

fn play_a_little(tab: BrowserTab, code: Str) {
  tab.visit("/?party={code}")
  follow_hint_by_keys(tab)
  tab.press("ctrl+z")
}

fn has_game(tab: BrowserTab, code: Str) -> Bool {
  tab.visit("/?party={code}")
  tab.is_enabled("Redo")
}

test "games are kept for every numbered party, and the twenty others that were last played" {
  set_time_limit(240s)
  numbered = List.filled_by(18, index => "{index + 1}")

  // The later ones come first in the alphabet, so that the order of the keys won't do.
  dealt = List.filled_by(20, index => "tea_time-{99 - index}")
  tab = open_quietly("/")
  for code in numbered + dealt { play_a_little(tab, code) }

  // The oldest is played again, the next is only looked at, and a win takes up no room.
  play_a_little(tab, dealt[0])
  expect has_game(tab, dealt[1])
  tab.visit("/?party=2027-01-08")
  solve_by_hints(tab, 2)
  tab.visit("/?party=2027-01-09")
  exchange(tab, :ada, :bo)
  tab.click("Undo")

  expect (numbered + dealt + ["2027-01-09"]).filter(code => not has_game(tab, code)) == [dealt[1]]
  expect tab.stored(:local, "gifts-got-loose.progress") is some(stars)
    and stars.contains("2027-01-08")
}

test "a game is kept beside others that are damaged" {
  tab = open_quietly("/?party=2027-01-09")
  for seed in 0..25 {
    tab.store(:local, "gifts-got-loose.game.bedtime-{seed}", "nonsense")
  }

  last_turn = kept_text([], 0).replace(`"turn":1`, "\"turn\":{Int.max_value()}")
  tab.store(:local, "gifts-got-loose.game.nap_time-1", last_turn)
  exchange(tab, :ada, :bo)
  tab.reload()
  expect exchanges_made(tab) == 1
  expect tab.stored_keys(:local).count(key => key.contains(".game.")) == 20
}

test "if the browser can't save, play goes on, and the game and its hint last as long as the page" {
  tab = open_quietly("/?party=1")
  tab.set_storage_full(true)
  take_hint(tab)
  exchange(tab, :esme, :dev)
  for number in [2, 1] { choose_party(tab, number) }
  expect score(tab) == ["1", "1", "2 of 5"]
  tab.click("Undo")
  choose_party(tab, 1)
  exchange(tab, :dev, :esme)
  expect stars_shown(tab, ".coach") == "2 of 3 stars"
  tab.click("Restart")
  exchange(tab, :dev, :esme)
  expect stars_shown(tab, ".coach") == "3 of 3 stars"
}

test "once the browser can save again, the next change keeps the whole game" {
  tab = open_quietly("/?party=16")
  tab.set_storage_full(true)
  exchange(tab, :ada, :dev)
  tab.set_storage_full(false)
  exchange(tab, :bo, :ada)
  tab.reload()
  expect score(tab) == ["2", "3", "2 of 6"]
}

test "a win that couldn't be saved gets its stars when it's redone on a later visit" {
  tab = open_quietly("/?party=1")
  tab.set_storage_full(true)
  exchange(tab, :dev, :esme)
  tab.set_storage_full(false)
  tab.click("Undo")
  tab.reload()
  tab.click("Redo")
  expect tab.stored(:local, "gifts-got-loose.progress") == `{"stars":{"1":3}}`
}

test "Back and Forward show the latest game, even where they don't load the page again" {
  tab = open_quietly("/?party=4")
  tab.visit("/?party=4#again")
  other = open_quietly("/?party=4")
  exchange(other, :ada, :bo)
  tab.back()
  expect exchanges_made(tab) == 1
  other.click("Undo")
  tab.forward()
  expect exchanges_made(tab) == 0 and tab.is_enabled("Redo")
}

test "a game that couldn't be saved doesn't hide one that was saved later" {
  tab = open_quietly("/?party=4")
  tab.set_storage_full(true)
  exchange(tab, :ada, :bo)
  choose_party(tab, 5)
  tab.set_storage_full(false)
  later = open_quietly("/?party=4")
  for _ in 0..3 { exchange(later, :ada, :bo) }
  tab.back()
  expect exchanges_made(tab) == 3
}

test "choosing the open party from the list takes up another tab's game, unless it's partway" {
  (one, other) = (open_quietly("/?party=16"), open_quietly("/?party=16"))
  exchange_all(other, [(:ada, :dev), (:bo, :ada)])
  expect exchanges_made(one) == 0
  choose_party(one, 16)
  expect exchanges_made(one) == 2
  other.click("Undo")
  choose_party(one, 16)
  expect exchanges_made(one) == 2
}

// The one at tea_time-1 is the oldest.
fn open_with_twenty_games() -> BrowserTab {
  tab = open_quietly("/")
  for seed in 1..=20 {
    tab.visit("/?party=tea_time-{seed}")
    start_exchange_by_keys(tab, :ada, :bo)
  }

  tab
}

fn game_keys(tab: BrowserTab) -> List<Text> {
  tab.stored_keys(:local).filter(key => key.contains(".game."))
}

test "a hint in a friend's game counts among the twenty, and a look doesn't" {
  set_time_limit(120s)
  tab = open_with_twenty_games()
  twenty = game_keys(tab)
  tab.visit("/?party=shared-hosted-tea_time-1850-5180#ab")
  expect game_keys(tab) == twenty and twenty.size == 20
  click_all(tab, ["Hint", "Parties"])
  expect tab.texts(css("#your-parties b")) == []
  for (seed, count) in [(1, 0), (2, 1)] {
    tab.visit("/?party=tea_time-{seed}")
    expect exchanges_made(tab) == count
  }
}

test "a game that couldn't be saved isn't among the twenty, and pushes none of them out" {
  set_time_limit(120s)
  tab = open_with_twenty_games()
  twenty = game_keys(tab)
  click_all(tab, ["Parties", css("#daily")])
  tab.set_storage_full(true)
  follow_hint_by_keys(tab)
  tab.set_storage_full(false)
  tab.back()
  tab.click("Undo")
  expect game_keys(tab) == twenty
  tab.forward()
  expect exchanges_made(tab) == 1
}

// Both parties have a par of 2, and a test's date is 1 March 2027.
test "choosing the open party from the list starts it afresh, unless it's partway through" {
  set_time_limit(120s)
  (code, link) = each(("4", "#party-4"), ("2027-03-01", "#daily"))
  (exchange_count, is_restarted) = each((0, false), (1, false), (1, true), (2, false), (2, true))
  tab = open_quietly("/?party={code}")
  fresh = tab.screen()
  tab.click("Hint")
  for _ in 0..exchange_count { click_all(tab, ["Hint", "Hint", "Go!", "Skip"]) }

  if is_restarted { tab.click("Restart") }
  before = tab.screen()
  tab.click("Parties")
  tab.click(css(link))
  is_partway = exchange_count == 1 and not is_restarted
  expect tab.screen() == if is_partway { before } else { fresh }

  if is_partway { tab.click("Restart") }
  invitation = Invitation.from_code(code) else panic("no such party")
  exchanges = solve(invitation.party().start()) else panic("no solution")
  for pair in exchanges {
    exchange(tab, Guest.all[pair.clockwise], Guest.all[pair.counterclockwise])
  }

  was_won = exchange_count == 2
  expect stars_shown(tab, ".coach") == if was_won { "3 of 3 stars" } else { "2 of 3 stars" }
}

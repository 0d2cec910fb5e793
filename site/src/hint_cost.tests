// How long a hint's cost lasts, and how it passes between your game, another tab's and a friend's.
import test_tabs { BrowserTab, css }
import ./kept_games { kept_text }
import ./test_helpers/party_steps {
  choose_party, exchange, exchange_all, exchanges_made, gifts_drawn, score, solve_by_hints,
  stars_shown, take_hint,
}
import ./test_helpers/tab_steps { friends_origin, notices, open_quietly, send_game }
import ./test_helpers/words

with test_tabs

test "neither Undo nor Restart wins back the star that a hint cost, unless the party is won" {
  tab = open_quietly("/")
  exchange(tab, :esme, :dev)
  tab.click("Hint")
  tab.click("Undo")
  exchange(tab, :dev, :esme)
  expect stars_shown(tab, ".coach") == "2 of 3 stars"
  tab.click("Undo")
  exchange(tab, :esme, :dev)
  tab.click("Restart")
  exchange(tab, :dev, :esme)
  expect stars_shown(tab, ".coach") == "2 of 3 stars"
}

test "a hint still costs its star after undoing back onto the way to par" {
  tab = open_quietly("/?party=13")
  exchange(tab, :esme, :dev)
  exchange(tab, :dev, :bo)
  tab.click("Hint")
  expect tab.has_text(css(".hint"), "From here it can be done")
  tab.click("Undo")
  exchange(tab, :bo, :dev)
  expect exchanges_made(tab) == 2 and stars_shown(tab, ".coach") == "2 of 3 stars"
}

test "a party that was won with a hint can be opened again from the list, for the third star" {
  tab = open_quietly("/?party=1")
  solve_by_hints(tab, 1)
  tab.click("Parties")
  tab.click(css("#party-1"))
  exchange(tab, :dev, :esme)
  expect stars_shown(tab, ".coach") == "3 of 3 stars"
}

test "a hint's cost outlasts a reload and the list of parties, until a won party is restarted" {
  tab = open_quietly("/?party=1")
  tab.click("Hint")
  tab.reload()
  choose_party(tab, 1)
  exchange(tab, :dev, :esme)
  expect stars_shown(tab, ".coach") == "2 of 3 stars"
  tab.click("Restart")
  exchange(tab, :dev, :esme)
  expect stars_shown(tab, ".coach") == "3 of 3 stars"
}

test "a hint that found nothing still costs nothing after a reload" {
  tab = open_quietly("/?party=13")
  exchange(tab, :bo, :ada)
  tab.reload()
  tab.click("Hint")
  expect tab.has_text(css(".hint"), "No solution was found")
  tab.reload()
  tab.click("Undo")
  exchange(tab, :bo, :dev)
  exchange(tab, :cleo, :ada)
  expect stars_shown(tab, ".coach") == "3 of 3 stars"
}

// All that a player can do at the first party, short of starting it again once it's won.
type Dodge = exchange | undo | redo | restart | win_and_undo | reload | choose | look_elsewhere

fn back_to_start(tab: BrowserTab) {
  while tab.is_enabled("Undo") { tab.click("Undo") }
}

fn try_dodge(tab: BrowserTab, dodge: Dodge) {
  match dodge {
    :exchange => exchange(tab, :ada, :bo)
    :undo => tab.press("ctrl+z")
    :redo => {
      tab.press("ctrl+shift+z")
      if tab.is_visible("Everyone’s happy!") { tab.click("Undo") }
    }
    :restart => if tab.is_enabled("Restart") { tab.click("Restart") }
    :win_and_undo => {
      back_to_start(tab)
      exchange(tab, :dev, :esme)
      tab.click("Undo")
    }
    :reload => tab.reload()
    :choose => choose_party(tab, 1)
    :look_elsewhere => for number in [2, 1] { choose_party(tab, number) }
  }
}

test "whatever is done after a hint, that game never earns three stars" {
  set_time_limit(120s)
  tab = open_quietly("/?party=1")
  take_hint(tab)
  for _ in 0..2 { try_dodge(tab, Dodge.all[each(0..Dodge.all.size)]) }
  back_to_start(tab)
  exchange(tab, :dev, :esme)
  expect tab.stored(:local, "gifts-got-loose.progress") == `{"stars":{"1":2}}`
}

test "a game that's dropped takes its hint's cost with it" {
  tab = open_quietly("/?party=1")
  tab.store(:local, "gifts-got-loose.game.1", kept_text([(2, 2)], 1).replace("false", "true"))
  tab.reload()
  exchange(tab, :dev, :esme)
  expect stars_shown(tab, ".coach") == "3 of 3 stars"
}

test "How to play says how long a hint's cost lasts" {
  tab = open_quietly("/")
  tab.click("How to play")
  expect tab.has_text(css("dialog"), "It ends only when you win the party and start it again")
}

test "a hint can't be copied into a second tab that was already open" {
  (reader, copier) = (open_quietly("/?party=1"), open_quietly("/?party=1"))
  reader.click("Hint")
  exchange(copier, :dev, :esme)
  expect stars_shown(copier, ".coach") == "2 of 3 stars"
  expect copier.stored(:local, "gifts-got-loose.progress") == `{"stars":{"1":2}}`
}

test "a change in a second tab doesn't wipe out the cost of a hint" {
  (reader, other) = (open_quietly("/?party=1"), open_quietly("/?party=1"))
  reader.click("Hint")
  exchange(other, :ada, :bo)
  other.click("Restart")
  reader.reload()
  exchange(reader, :dev, :esme)
  expect stars_shown(reader, ".coach") == "2 of 3 stars"
}

test "a hint in a forgotten tab leaves the game in another, and costs it the third star" {
  (forgotten, busy) = (open_quietly("/?party=16"), open_quietly("/?party=16"))
  exchange_all(busy, [(:ada, :dev), (:bo, :ada)])
  busy.click("Undo")
  forgotten.click("Hint")
  busy.reload()
  expect exchanges_made(busy) == 1 and busy.is_enabled("Redo")
  busy.click("Redo")
  exchange(busy, :bo, :ada)
  expect stars_shown(busy, ".coach") == "2 of 3 stars"
}

test "a friend can finish a shared game at par, for three stars unless its sender took a hint" {
  tab = open_quietly("/?party=16")
  (was_hinted, stars) = each((false, 3), (true, 2))
  if was_hinted { take_hint(tab) }

  exchange(tab, :ada, :dev)
  friend = send_game(tab)
  expect tab.is_visible(words.copied)
    and tab.address() == "/?party=16"
    and not tab.is_visible(words.welcome)
  expect friend.is_visible(words.welcome) and score(friend) == ["1", "3", "0 of 6"]
  expect gifts_drawn(friend) == [:duckling, :puppy, :kitten, :mouse, :racer, :robot]
  exchange(friend, :bo, :ada)
  expect not friend.is_visible(words.welcome)
  exchange(friend, :bo, :ada)
  expect exchanges_made(friend) == 3 and stars_shown(friend, ".coach") == "{stars} of 3 stars"
}

test "a hint's cost is passed from friend to friend, until the party is won and started again" {
  tab = open_quietly("/?party=18")
  take_hint(tab)
  exchange(tab, :ada, :esme)
  friend = send_game(tab)
  expect exchanges_made(friend) == 1 and notices(friend) == [words.welcome, words.cost]
  exchange(friend, :ada, :finn)
  expect not friend.is_visible(words.cost)

  friend.click(words.share_game)
  address = friend.copied()?.strip_prefix(friends_origin) else panic("no address was copied")
  third = open_quietly(address, browser: "third")
  expect third.is_visible(words.cost)
  exchange(third, :esme, :hana)
  expect exchanges_made(third) == 3 and stars_shown(third, ".coach") == "2 of 3 stars"
  third.click("Restart")
  exchange_all(third, [(:ada, :esme), (:ada, :finn), (:esme, :hana)])
  expect stars_shown(third, ".coach") == "3 of 3 stars"
}

test "an address from before hints were shared costs nothing" {
  tab = open_quietly("/?party=shared-18#ae-af")
  expect notices(tab) == [words.welcome]
  exchange(tab, :esme, :hana)
  expect stars_shown(tab, ".coach") == "3 of 3 stars"
}

test "a look at a game with a hint's cost costs your own game nothing" {
  tab = open_quietly("/?party=4")
  take_hint(tab)
  exchange(tab, :ada, :cleo)
  friend = send_game(tab)
  expect friend.is_visible(words.cost)
  friend.visit("/?party=4")
  exchange_all(friend, [(:ada, :cleo), (:cleo, :dev)])
  expect stars_shown(friend, ".coach") == "3 of 3 stars"
}

test "a hint that found nothing costs a friend nothing" {
  tab = open_quietly("/?party=13")
  exchange(tab, :bo, :ada)
  tab.click("Hint")
  friend = send_game(tab)
  expect notices(friend) == [words.welcome]
  friend.click("Restart")
  exchange_all(friend, [(:bo, :dev), (:cleo, :ada)])
  expect stars_shown(friend, ".coach") == "3 of 3 stars"
}

test "a friend's game that's passed on carries the cost of a hint in your own" {
  tab = open_quietly(each("/?party=4", "/?party=shared-4#ac"))
  tab.click("Hint")
  for address in ["/?party=5", "/?party=shared-4#ac"] { tab.visit(address) }
  friend = send_game(tab)
  exchange(friend, :cleo, :dev)
  expect stars_shown(friend, ".coach") == "2 of 3 stars"
}

test "a game that's refused brings no hint's cost" {
  tab = open_quietly("/?party=shared-4#hinted-ac-cd")
  expect notices(tab) == [words.refusal]
    and tab.address() == "/?party=4"
    and exchanges_made(tab) == 0
  exchange_all(tab, [(:ada, :cleo), (:cleo, :dev)])
  expect stars_shown(tab, ".coach") == "3 of 3 stars"
}

test "a friend's hint still costs the third star after Restart and a reload" {
  tab = open_quietly("/?party=shared-4#hinted-ab")
  tab.click("Restart")
  tab.reload()
  expect notices(tab) == [] and tab.address() == "/?party=4" and exchanges_made(tab) == 0
  exchange_all(tab, [(:ada, :cleo), (:cleo, :dev)])
  expect stars_shown(tab, ".coach") == "2 of 3 stars"
}

test "a hint in a shared game, or in your own at that party, still costs the third star" {
  tab = open_quietly(each("/?party=4", "/?party=shared-4#ac"))
  tab.click("Hint")
  tab.visit("/?party=5")
  tab.visit("/?party=shared-4#ac")
  exchange(tab, :cleo, :dev)
  expect stars_shown(tab, ".coach") == "2 of 3 stars"
}

test "a hint in a shared game leaves your own game's exchanges, and costs it the third star" {
  tab = open_quietly("/?party=16")
  exchange_all(tab, [(:ada, :dev), (:bo, :ada)])
  tab.visit("/?party=shared-16#ab")
  tab.click("Hint")
  expect tab.has_text(css(".hint"), "From here it can be done")
  tab.visit("/?party=16")
  expect exchanges_made(tab) == 2
  exchange(tab, :bo, :ada)
  expect exchanges_made(tab) == 3 and stars_shown(tab, ".coach") == "2 of 3 stars"
}

test "a hint in a shared game costs the third star of a game that you haven't begun" {
  tab = open_quietly("/?party=shared-4#ab")
  tab.click("Hint")
  tab.visit("/?party=4")
  expect exchanges_made(tab) == 0 and tab.is_disabled("Redo")
  exchange_all(tab, [(:ada, :cleo), (:cleo, :dev)])
  expect stars_shown(tab, ".coach") == "2 of 3 stars"
}

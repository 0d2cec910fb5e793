import test_tabs { BrowserTab, css }
import ./playing {
  choose_party, exchange, gifts_drawn, open_quietly, score, sleepers, stars_shown, start_exchange,
}

with test_tabs

test "a reload keeps the game, with its Undo and Redo, until it's won" {
  tab = open_quietly("/?party=16")
  exchange(tab, 0, 3)
  start_exchange(tab, 1, 0)
  expect tab.is_visible("They’re loose!")
  tab.reload()
  expect score(tab) == ["2", "3", "2 of 6"]
  expect sleepers(tab) == [
    "Dev is happy with the race car, which is asleep",
    "Finn is happy with the puppy, which is asleep",
  ]

  tab.click("Undo")
  tab.reload()
  expect score(tab)[0] == "1" and sleepers(tab) == []
  tab.click("Redo")
  exchange(tab, 1, 0)
  expect stars_shown(tab, ".coach") == "3 of 3 stars"
  tab.reload()
  expect score(tab)[0] == "0" and tab.is_disabled("Undo") and tab.is_disabled("Redo")
  tab.click("Parties")
  expect stars_shown(tab, "#party-16") == "3 of 3 stars"
}

test "two tabs at different parties keep both games" {
  one = open_quietly("/?party=4")
  exchange(one, 0, 2)
  other = open_quietly("/?party=bedtime-42")
  exchange(other, 1, 3)
  for tab in [one, other] { tab.close() }

  fourth = open_quietly("/?party=4")
  expect score(fourth) == ["1", "2", "2 of 4"] and gifts_drawn(fourth)[0] == :robot
  surprise = open_quietly("/?party=bedtime-42")
  expect score(surprise) == ["1", "3", "2 of 7"]
  expect sleepers(surprise).has("Dev is happy with the tortoise, which is asleep")
}

test "a look at another party keeps the game" {
  tab = open_quietly("/?party=4")
  exchange(tab, 0, 2)
  choose_party(tab, 5)
  expect score(tab)[0] == "0"
  choose_party(tab, 4)
  expect score(tab) == ["1", "2", "2 of 4"]
}

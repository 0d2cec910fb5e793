// Picking, exchanging and undoing at one party.
import test_tabs { css, open_tab, wait }
import ./test_helpers/party_steps {
  coach, exchange, exchanges_made, gifts_drawn, pick, picked, score, start_exchange,
  start_exchange_by_keys,
}
import ./test_helpers/tab_steps { open_quietly }

with test_tabs

test "the first party shows each guest's gift and wish" {
  tab = open_quietly("/")
  expect tab.attribute(css("#seat-0"), "aria-label")
    == "Ada has the kitten, which runs 3, and wants the tortoise"
  expect tab.attribute(css("#seat-0 .wish"), "data-gift") == "tortoise"
  expect gifts_drawn(tab) == [:kitten, :robot, :puppy, :tortoise, :duckling]
  expect tab.texts(css(".number-tag")) == ["3", "1", "4", "1", "2"]
  expect score(tab) == ["0", "1", "0 of 5"]
}

test "the right exchange makes everyone happy, and then nobody can be picked" {
  tab = open_quietly("/")
  exchange(tab, :dev, :esme)
  expect gifts_drawn(tab) == [:tortoise, :duckling, :robot, :puppy, :kitten]
  expect score(tab) == ["1", "1", "5 of 5"]
  expect tab.is_visible("Everyone’s happy!")
  tab.press_in(css("#seat-0"), "enter")
  expect picked(tab) == []
}

test "picks can be changed and taken back" {
  tab = open_quietly("/")
  pick(tab, :bo)
  expect coach(tab)[0] == "Who will Bo exchange with?" and not tab.is_visible("Go!")
  pick(tab, :cleo)
  pick(tab, :esme)
  expect picked(tab) == ["Bo", "Esme"] and tab.is_visible("Go!")
  pick(tab, :esme)
  expect picked(tab) == ["Bo"]
  pick(tab, :bo)
  expect picked(tab) == []
}

test "Reverse sends each gift the other way" {
  tab = open_quietly("/")
  pick(tab, :esme)
  pick(tab, :dev)
  expect tab.texts(css(".place:has(.badge-clockwise)")) == ["Esme"]
  tab.click("Reverse")
  expect tab.texts(css(".place:has(.badge-clockwise)")) == ["Dev"]
  expect tab.texts(css(".place:has(.badge-counterclockwise)")) == ["Esme"]
  expect coach(tab)[0] == "Dev and Esme exchange boxes"
  tab.click("Let them loose")
  tab.click("Skip")
  expect score(tab) == ["1", "1", "5 of 5"]
}

test "an exchange can be undone and redone, and the party restarted" {
  tab = open_quietly("/")
  start = gifts_drawn(tab)
  expect tab.is_disabled("Undo") and tab.is_disabled("Redo") and tab.is_disabled("Restart")
  exchange(tab, :esme, :dev)
  expect gifts_drawn(tab) == [:duckling, :robot, :tortoise, :puppy, :kitten]
  expect score(tab) == ["1", "1", "2 of 5"]
  pick(tab, :ada)
  tab.click("Undo")
  expect gifts_drawn(tab) == start and exchanges_made(tab) == 0 and picked(tab) == []
  pick(tab, :bo)
  tab.click("Redo")
  expect picked(tab) == []
  expect score(tab) == ["1", "1", "2 of 5"]
  tab.click("Restart")
  expect gifts_drawn(tab) == start and exchanges_made(tab) == 0
  expect tab.is_disabled("Undo") and tab.is_disabled("Redo")
}

test "a party plays through with sound, and turning that off is remembered" {
  tab = open_tab("/")
  start_exchange(tab, :dev, :esme)
  wait(4s)
  expect tab.is_visible("Everyone’s happy!")
  tab.click("Turn sound off")
  tab.reload()
  tab.click("Turn sound on")
  expect tab.is_visible("Turn sound off")
}

test "just the guests who have their wish get a tick" {
  tab = open_quietly("/")
  exchange(tab, :esme, :dev)
  expect tab.texts(css(".place:has(.tick)")) == ["Dev", "Esme"]
  expect tab.name_of(css("#seat-3")) == "Dev is happy with the puppy, which runs 4"
}

test "How to play lists the gifts from slowest to fastest, with their numbers" {
  tab = open_quietly("/")
  tab.click("How to play")
  expect tab.texts(css(".line-up small")) == [
    "tortoise", "robot", "duckling", "chatterbox", "kitten", "tin mouse", "puppy", "train", "hare",
    "race car",
  ]
  expect tab.texts(css(".line-up b")) == ["1", "1", "2", "2", "3", "3", "4", "4", "5", "5"]
}

test "a double click on Go makes one exchange" {
  tab = open_quietly("/")
  pick(tab, :ada)
  pick(tab, :bo)
  tab.double_click("Go!")
  expect exchanges_made(tab) == 1
}

test "pressing things at random breaks nothing" {
  set_time_limit(120s)
  for number in [1, 8, 13] { open_quietly("/?party={number}").run_random_steps(60) }
}

test "Undo goes all the way back, even after more than a thousand exchanges" {
  set_time_limit(300s)
  tab = open_quietly("/?party=4")
  for _ in 0..1001 { start_exchange_by_keys(tab, :ada, :bo) }

  expect exchanges_made(tab) == 1001
  tab.reload()
  expect exchanges_made(tab) == 1001
  for _ in 0..1001 { tab.press("ctrl+z") }
  expect exchanges_made(tab) == 0
}

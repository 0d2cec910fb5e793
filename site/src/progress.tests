// Earning stars, and the list of numbered parties.
import test_tabs { BrowserTab, css }
import ./test_helpers/party_steps {
  coach, exchange, exchange_all, gifts_drawn, pick, picked, score, solve_by_hints, stars_shown,
  start_exchange,
}
import ./test_helpers/tab_steps { open_quietly }

with test_tabs

const progress_key = "gifts-got-loose.progress"

// How many stars are lit on each numbered party's tile.
fn stars_listed(tab: BrowserTab) -> List<Int> {
  List.filled_by(18, index => tab.count(css("#party-{index + 1} .lit")))
}

test "par earns three stars, and the next party starts afresh" {
  tab = open_quietly("/")
  exchange(tab, :dev, :esme)
  expect coach(tab) == ["Everyone’s happy!", "That took 1 exchange, and it can’t be done in fewer."]
  expect stars_shown(tab, ".coach") == "3 of 3 stars"
  tab.click("Next party")
  expect tab.texts(css("h2")) == ["Mind the rush"] and tab.is_visible("Tea time · Party 2 of 18")
  expect score(tab) == ["0", "1", "0 of 6"] and tab.is_disabled("Undo")
  tab.back()
  expect tab.texts(css("h2")) == ["Just one swap"]
}

test "stars are saved even if the player leaves before the gifts settle" {
  tab = open_quietly("/")
  start_exchange(tab, :dev, :esme)
  tab.visit("/")
  expect tab.texts(css("h2")) == ["Mind the rush"]
  tab.click("Parties")
  expect stars_shown(tab, "#party-1") == "3 of 3 stars"
    and stars_shown(tab, "#party-2") == "0 of 3 stars"
  expect tab.is_visible("You have 3 of 54 stars.")
}

test "two tabs keep each other's stars" {
  (one, other) = (open_quietly("/?party=1"), open_quietly("/?party=2"))
  exchange(one, :dev, :esme)
  exchange(other, :ada, :finn)
  one.click("Parties")
  expect one.is_visible("You have 6 of 54 stars.")
}

test "any party can be chosen from the list, even in the middle of a run" {
  tab = open_quietly("/")
  start_exchange(tab, :ada, :bo)
  tab.click("Parties")
  tab.click(css("#party-7"))
  expect not tab.is_visible(css("dialog")) and tab.address() == "/?party=7"
  expect gifts_drawn(tab) == [:kitten, :hare, :tortoise, :puppy, :duckling, :teeth]
}

test "a sleeper can't be picked, and the page says why" {
  tab = open_quietly("/?party=7")
  pick(tab, :ada)
  tab.press_in(css("#seat-2"), "enter")
  expect picked(tab) == ["Ada"]
  expect coach(tab)[1]
    == "Cleo’s tortoise is asleep, and sleeping gifts never move. Pick someone else."
  expect tab.attribute(css(".asleep"), "data-gift") == "tortoise"
  expect tab.name_of(css("#seat-2")) == "Cleo is happy with the tortoise, which is asleep"
}

test "after bedtime, gifts that get home fall asleep, and Undo wakes them" {
  tab = open_quietly("/?party=13")
  exchange(tab, :esme, :dev)
  expect tab.count(css(".asleep")) == 2 and score(tab)[2] == "2 of 5"
  tab.click("Undo")
  expect tab.count(css(".asleep")) == 0
}

test "a bad address or a damaged save still gives a party" {
  tab = open_quietly("/")
  tab.store(:local, "gifts-got-loose.progress", `{"stars":{"1":99}}`)
  tab.visit("/?party=400")
  expect tab.texts(css("h2")) == ["Just one swap"]
}

test "two over par earns two stars, and three over earns one" {
  tab = open_quietly("/?party=1")
  exchange_all(tab, [(:ada, :bo), (:ada, :bo), (:bo, :dev), (:dev, :esme)])
  expect coach(tab)[1] == "That took 4 exchanges. It can be done in 1."
  expect stars_shown(tab, ".coach") == "1 of 3 stars"
  tab.click("Restart")
  exchange_all(tab, [(:ada, :bo), (:bo, :dev), (:dev, :esme)])
  expect stars_shown(tab, ".coach") == "2 of 3 stars"
  expect tab.count(css(".coach .lit")) == 2
}

test "a worse result leaves the best one in the list" {
  tab = open_quietly("/?party=1")
  exchange(tab, :dev, :esme)
  tab.click("Restart")
  exchange_all(tab, [(:ada, :bo), (:bo, :dev), (:dev, :esme)])
  tab.click("Parties")
  expect stars_shown(tab, "#party-1") == "3 of 3 stars"
}

test "a win gives stars to that party alone" {
  tab = open_quietly("/?party=9")
  solve_by_hints(tab, 2)
  tab.click("Parties")
  expect stars_listed(tab) == [0, 0, 0, 0, 0, 0, 0, 0, 2, 0, 0, 0, 0, 0, 0, 0, 0, 0]
  expect stars_shown(tab, "#daily") == "0 of 3 stars"
  expect tab.stored(:local, progress_key) == `{"stars":{"9":2}}`
}

test "an exchange that doesn't finish the party saves no stars" {
  tab = open_quietly("/?party=1")
  exchange(tab, :esme, :dev)
  expect tab.stored(:local, progress_key) is none
}

test "stars from an earlier visit are listed, and play goes on at the first party without any" {
  tab = open_quietly("/")
  tab.store(:local, progress_key, `{"stars":{"18":3,"1":1,"2":3,"4":2,"2027-03-01":1}}`)
  tab.visit("/")
  expect tab.is_visible("Tea time · Party 3 of 18")
  tab.click("Parties")
  expect stars_listed(tab) == [1, 3, 0, 2, 0, 0, 0, 0, 0, 0, 0, 0, 0, 0, 0, 0, 0, 3]
  expect stars_shown(tab, "#daily") == "1 of 3 stars"
  expect tab.is_visible("You have 9 of 54 stars.")
}

test "once every party is solved, the page opens at the first" {
  tab = open_quietly("/")
  entries = List.filled_by(18, index => "\"{index + 1}\":3")
  tab.store(:local, progress_key, "\{\"stars\":\{{entries.join(",")}}}")
  tab.visit("/")
  expect tab.is_visible("Tea time · Party 1 of 18")
  tab.click("Parties")
  expect tab.is_visible("You have 54 of 54 stars.")
}

// Hosted parties, opened by their addresses.
import test_tabs { css, role }
import ./test_helpers/party_steps {
  exchange, exchanges_made, gifts_drawn, score, sleepers, stars_shown, start_exchange_by_keys,
}
import ./test_helpers/tab_steps { click_all, notices, open_quietly }
import ./test_helpers/words

with test_tabs

// Ada then Bo, and Cleo then Bo, wins this one.
const address = "/?party=hosted-tea_time-1850-5180"

test "a hosted party's address gives its table, its title and its par" {
  tab = open_quietly("/?party=hosted-nap_time-860234-48z623&title=Shh%21")
  expect tab.texts(css("main header :is(small, h2, p)"))
    == ["Nap time · Hosted party", "Shh!", "Runners skip the sleepers."]
  expect gifts_drawn(tab) == [:kitten, :hare, :tortoise, :puppy, :duckling, :teeth]
  expect sleepers(tab) == ["Cleo is happy with the tortoise, which is asleep"]
  expect score(tab) == ["0", "1", "1 of 6"]
}

test "a blank title gives the usual one, and no other kind of party takes a title" {
  tab = open_quietly("/")
  for title in ["", "&title=", "&title=%20%E3%80%80"] {
    tab.visit("{address}{title}")
    expect tab.texts(css("h2")) == ["A party for you"]
  }

  for title in ["Mine", "x".repeat(31)] {
    tab.visit("/?party=4&title={title}")
    expect tab.texts(css("h2")) == ["Second helpings"] and tab.count(role(:alert)) == 0
  }
}

test "an address that's malformed, or that the planner would refuse, gets the notice" {
  tab = open_quietly("/")
  for refused in [
    "/?party=hosted-",
    "/?party=hosted-tea_time-1850-518",
    "/?party=hosted-tea_time-1850-5181",
    "/?party=hosted-tea_time-1850-1850",
    "/?party=hosted-tea_time-01234567-10234567",
    "/?party=hosted-bedtime-0251-z52z",
    "/?party=hosted-tea_time-185-518",
    "{address}&title={"x".repeat(31)}",
    "{address}&title=Zo%C3",
  ] {
    tab.visit(refused)
    expect notices(tab) == [words.no_party]
    expect tab.address() == "/?party=1" and tab.texts(css("h2")) == ["Just one swap"]
  }
}

test "hosted parties that differ only in title have one game, and its stars aren't among the 54" {
  tab = open_quietly("{address}&title=One")
  exchange(tab, :ada, :bo)
  tab.visit("{address}&title=Two")
  expect tab.texts(css("h2")) == ["Two"] and exchanges_made(tab) == 1
  click_all(tab, ["Undo", "Redo"])
  exchange(tab, :cleo, :bo)
  expect stars_shown(tab, ".coach") == "3 of 3 stars"
  expect tab.stored(:local, "gifts-got-loose.progress") is none
}

test "a hosted party's game counts among the twenty" {
  set_time_limit(120s)
  tab = open_quietly("/")
  for code in ["hosted-tea_time-1850-5180"] + List.filled_by(19, seed => "tea_time-{seed}") {
    tab.visit("/?party={code}")
    start_exchange_by_keys(tab, :ada, :bo)
  }

  tab.visit(address)
  expect exchanges_made(tab) == 1
  tab.visit("/?party=hosted-nap_time-1850-5180")
  expect exchanges_made(tab) == 0
  exchange(tab, :ada, :bo)
  expect tab.stored_keys(:local).count(key => key.contains(".game.")) == 20
  tab.visit(address)
  expect exchanges_made(tab) == 0
}

// The notice of an address that names no party.
import test_tabs { css, wait }
import ./test_helpers/party_steps { choose_party, exchange, start_exchange }
import ./test_helpers/tab_steps { click_all, notices, open_quietly, press_all }
import ./test_helpers/words

with test_tabs

test "a mangled link opens the usual party and says so, until the first exchange" {
  tab = open_quietly("/?party={each("19", "bedtime-", "2027-02-30")}")
  expect tab.is_visible("Tea time · Party 1 of 18") and tab.address() == "/?party=1"
  expect notices(tab) == [words.no_party]
  exchange(tab, :dev, :esme)
  expect not tab.is_visible(words.no_party)
}

test "the page says so just when it doesn't give the party that the address asks for" {
  set_time_limit(120s)
  tab = open_quietly("/")
  tab.store(:local, "gifts-got-loose.progress", `{"stars":{"1":3}}`)
  for code in [
    "", "0", "-1", "two", "2.", "%20", "noon-4", "bedtime-1000000", "2027-13-01", "2027-1",
  ] {
    tab.visit("/?party={code}")
    expect tab.is_visible(words.no_party) and tab.is_visible("Tea time · Party 2 of 18")
  }

  for query in [
    "", "?from=mail", "?party=1", "?party=2", "?party=18", "?party=tea_time-0", "?party=9999-12-31",
  ] {
    tab.visit("/{query}")
    expect tab.is_visible(css(".board")) and not tab.is_visible(words.no_party)
  }
}

test "the notice stays until an exchange is made or the party is left, and never comes back" {
  tab = open_quietly("/?party=19")
  press_all(tab, ["t", "a", "r", "escape", "l", "ctrl+z", "?", "escape"])
  choose_party(tab, 1)
  wait(1m)
  expect notices(tab) == [words.no_party]

  if each(true, false) {
    start_exchange(tab, :ada, :bo)
    expect not tab.is_visible(words.no_party)
    tab.click("Undo")
  } else {
    choose_party(tab, 2)
    expect not tab.is_visible(words.no_party)
    tab.back()
  }

  expect tab.is_visible("Tea time · Party 1 of 18") and not tab.is_visible(words.no_party)
}

// This entry in Your parties is damaged, since everyone at its table is happy already.
test "a second bad address at the same party leaves the first one's notice" {
  tab = open_quietly("/?party=shared-1#aa")
  key = "gifts-got-loose.yours.hosted-tea_time-1850-1850"
  tab.store(:local, key, `{"turn":1,"title":"","par":1,"stars":0}`)
  click_all(tab, ["Parties", css("#your-parties a")])
  expect notices(tab) == [words.no_party, words.refusal] and tab.address() == "/?party=1"
  start_exchange(tab, :ada, :bo)
  expect notices(tab) == []
}

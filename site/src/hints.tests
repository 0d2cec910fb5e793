// What a hint says and picks. What it costs is in hint_cost.tests.
import test_tabs { css }
import ./rules/campaign { parties }
import ./test_helpers/party_steps {
  Guest, coach, exchange, exchanges_made, pick, picked, picks_shown, score, solve_by_hints,
  stars_shown, start_exchange,
}
import ./test_helpers/tab_steps { click_all, open_quietly }

with test_tabs

test "a hint names one guest and then the other, and costs the third star" {
  tab = open_quietly("/")
  tab.click("Hint")
  expect tab.texts(css(".hint"))
    == ["From here it can be done in 1 exchange. Dev is picked first. And then who?"]
  expect picked(tab) == ["Dev"]
  tab.click("And then who?")
  expect tab.texts(css(".hint"))
    == ["From here it can be done in 1 exchange. Dev is picked first, and then Esme."]
  tab.click("Go!")
  tab.click("Skip")
  expect stars_shown(tab, ".coach") == "2 of 3 stars" and tab.is_disabled("Hint")
  expect coach(tab)[1]
    == "That took 1 exchange, which is par. The third star is for doing it without a hint."
}

test "picking some other pair doesn't give away the rest of a hint" {
  tab = open_quietly("/")
  tab.click("Hint")
  pick(tab, :ada)
  expect picked(tab) == ["Ada", "Dev"]
  expect tab.texts(css(".hint"))
    == ["From here it can be done in 1 exchange. Dev is picked first. And then who?"]
}

test "following the hints solves every party at par" {
  set_time_limit(120s)
  for index, party in parties {
    tab = open_quietly("/?party={index + 1}")
    solve_by_hints(tab, party.par)
    expect exchanges_made(tab) == party.par
    tab.close()
  }
}

test "a hint goes when the player does something else, and the next is for the new seating" {
  tab = open_quietly("/")
  tab.click("Hint")
  expect tab.count(css(".hint")) == 1
  pick(tab, :ada)
  tab.click("Go!")
  expect tab.count(css(".hint")) == 0

  // This one is asked for while the gifts are still running.
  tab.click("Hint")
  for _ in 0..4 {
    if tab.is_visible("Everyone’s happy!") { break }
    click_all(tab, ["Hint", "Hint", "Go!", "Skip"])
  }

  expect tab.is_visible("Everyone’s happy!")
}

test "asking for a hint during the winning run just ends the run" {
  tab = open_quietly("/")
  start_exchange(tab, :dev, :esme)
  tab.click("Hint")
  expect stars_shown(tab, ".coach") == "3 of 3 stars"
}

test "at a dead end the page says that it found no solution, and that costs nothing" {
  tab = open_quietly("/?party=13")
  exchange(tab, :bo, :ada)
  expect score(tab)[2] == "3 of 5"
  tab.click("Hint")
  expect tab.texts(css(".hint"))
    == ["No solution was found from this seating. Undo an exchange, or restart."]
  expect picked(tab) == []
  tab.click("Restart")
  exchange(tab, :esme, :dev)
  exchange(tab, :bo, :dev)
  expect stars_shown(tab, ".coach") == "3 of 3 stars"
}

// The only solution of the first party is Dev and then Esme.
test "a hint's words are true of the picks, whichever guests are picked after it" {
  set_time_limit(120s)
  tab = open_quietly("/")
  for _ in 0..each(1, 2) { tab.click("Hint") }
  for seat in [each(0..5), each(0..5)] {
    pick(tab, Guest.all[seat])
    (said, picks) = (tab.texts(css(".hint"))[0], picks_shown(tab))
    expect said.contains("Dev is picked first") == (picks.first() == :dev)
    expect said.contains("Dev has to be picked first") == (picks.first() != :dev)
    expect said.contains("and then Esme") == (picks == [:dev, :esme])
  }
}

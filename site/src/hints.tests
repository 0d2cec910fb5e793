import test_tabs { BrowserTab, css }
import ./rules/campaign { parties }
import ./rules/invitation { Invitation }
import ./rules/solver { solve }
import ./test_helpers/party_steps {
  Guest, choose_party, coach, exchange, exchange_all, exchanges_made, pick, picked, picks_shown,
  score, solve_by_hints, stars_shown, start_exchange, take_hint,
}
import ./test_helpers/tab_steps { click_all, open_quietly }

with test_tabs

test "a hint names one guest and then the other, and costs the third star" {
  tab = open_quietly("/")
  tab.click("Hint")
  expect tab.texts(css(".hint"))
    == ["From here it can be done in 1 exchange. Dev is picked first. And then who?"]
  expect picked(tab) == ["Dev"]
  tab.click("And then who?")
  expect tab.texts(css(".hint"))
    == ["From here it can be done in 1 exchange. Dev is picked first, and then Esme."]
  tab.click("Go!")
  tab.click("Skip")
  expect stars_shown(tab, ".coach") == "2 of 3 stars" and tab.is_disabled("Hint")
  expect coach(tab)[1]
    == "That took 1 exchange, which is par. The third star is for doing it without a hint."
}

test "picking some other pair doesn't give away the rest of a hint" {
  tab = open_quietly("/")
  tab.click("Hint")
  pick(tab, :ada)
  expect picked(tab) == ["Ada", "Dev"]
  expect tab.texts(css(".hint"))
    == ["From here it can be done in 1 exchange. Dev is picked first. And then who?"]
}

test "following the hints solves every party at par" {
  set_time_limit(120s)
  for index, party in parties {
    tab = open_quietly("/?party={index + 1}")
    solve_by_hints(tab, party.par)
    expect exchanges_made(tab) == party.par
    tab.close()
  }
}

test "a hint goes when the player does something else, and the next is for the new seating" {
  tab = open_quietly("/")
  tab.click("Hint")
  expect tab.count(css(".hint")) == 1
  pick(tab, :ada)
  tab.click("Go!")
  expect tab.count(css(".hint")) == 0

  // This one is asked for while the gifts are still running.
  tab.click("Hint")
  for _ in 0..4 {
    if tab.is_visible("Everyone’s happy!") { break }
    click_all(tab, ["Hint", "Hint", "Go!", "Skip"])
  }

  expect tab.is_visible("Everyone’s happy!")
}

test "asking for a hint during the winning run just ends the run" {
  tab = open_quietly("/")
  start_exchange(tab, :dev, :esme)
  tab.click("Hint")
  expect stars_shown(tab, ".coach") == "3 of 3 stars"
}

test "neither Undo nor Restart wins back the star that a hint cost, unless the party is won" {
  tab = open_quietly("/")
  exchange(tab, :esme, :dev)
  tab.click("Hint")
  tab.click("Undo")
  exchange(tab, :dev, :esme)
  expect stars_shown(tab, ".coach") == "2 of 3 stars"
  tab.click("Undo")
  exchange(tab, :esme, :dev)
  tab.click("Restart")
  exchange(tab, :dev, :esme)
  expect stars_shown(tab, ".coach") == "2 of 3 stars"
}

test "a hint still costs its star after undoing back onto the way to par" {
  tab = open_quietly("/?party=13")
  exchange(tab, :esme, :dev)
  exchange(tab, :dev, :bo)
  tab.click("Hint")
  expect tab.has_text(css(".hint"), "From here it can be done")
  tab.click("Undo")
  exchange(tab, :bo, :dev)
  expect exchanges_made(tab) == 2 and stars_shown(tab, ".coach") == "2 of 3 stars"
}

test "at a dead end the page says that it found no solution, and that costs nothing" {
  tab = open_quietly("/?party=13")
  exchange(tab, :bo, :ada)
  expect score(tab)[2] == "3 of 5"
  tab.click("Hint")
  expect tab.texts(css(".hint"))
    == ["No solution was found from this seating. Undo an exchange, or restart."]
  expect picked(tab) == []
  tab.click("Restart")
  exchange(tab, :esme, :dev)
  exchange(tab, :bo, :dev)
  expect stars_shown(tab, ".coach") == "3 of 3 stars"
}

// The only solution of the first party is Dev and then Esme.
test "a hint's words are true of the picks, whichever guests are picked after it" {
  set_time_limit(120s)
  tab = open_quietly("/")
  for _ in 0..each(1, 2) { tab.click("Hint") }
  for seat in [each(0..5), each(0..5)] {
    pick(tab, Guest.all[seat])
    (said, picks) = (tab.texts(css(".hint"))[0], picks_shown(tab))
    expect said.contains("Dev is picked first") == (picks.first() == :dev)
    expect said.contains("Dev has to be picked first") == (picks.first() != :dev)
    expect said.contains("and then Esme") == (picks == [:dev, :esme])
  }
}

test "a party that was won with a hint can be opened again from the list, for the third star" {
  tab = open_quietly("/?party=1")
  solve_by_hints(tab, 1)
  tab.click("Parties")
  tab.click(css("#party-1"))
  exchange(tab, :dev, :esme)
  expect stars_shown(tab, ".coach") == "3 of 3 stars"
}

// Both parties have a par of 2, and a test's date is 1 March 2027.
test "choosing the open party from the list starts it afresh, unless it's partway through" {
  set_time_limit(120s)
  (code, link) = each(("4", "#party-4"), ("2027-03-01", "#daily"))
  (exchange_count, is_restarted) = each((0, false), (1, false), (1, true), (2, false), (2, true))
  tab = open_quietly("/?party={code}")
  fresh = tab.screen()
  tab.click("Hint")
  for _ in 0..exchange_count { click_all(tab, ["Hint", "Hint", "Go!", "Skip"]) }

  if is_restarted { tab.click("Restart") }
  before = tab.screen()
  tab.click("Parties")
  tab.click(css(link))
  is_partway = exchange_count == 1 and not is_restarted
  expect tab.screen() == if is_partway { before } else { fresh }

  if is_partway { tab.click("Restart") }
  invitation = Invitation.from_code(code) else panic("no such party")
  exchanges = solve(invitation.party().start()) else panic("no solution")
  for pair in exchanges {
    exchange(tab, Guest.all[pair.clockwise], Guest.all[pair.counterclockwise])
  }

  was_won = exchange_count == 2
  expect stars_shown(tab, ".coach") == if was_won { "3 of 3 stars" } else { "2 of 3 stars" }
}

test "a hint's cost outlasts a reload and the list of parties, until a won party is restarted" {
  tab = open_quietly("/?party=1")
  tab.click("Hint")
  tab.reload()
  choose_party(tab, 1)
  exchange(tab, :dev, :esme)
  expect stars_shown(tab, ".coach") == "2 of 3 stars"
  tab.click("Restart")
  exchange(tab, :dev, :esme)
  expect stars_shown(tab, ".coach") == "3 of 3 stars"
}

test "a hint that found nothing still costs nothing after a reload" {
  tab = open_quietly("/?party=13")
  exchange(tab, :bo, :ada)
  tab.reload()
  tab.click("Hint")
  expect tab.has_text(css(".hint"), "No solution was found")
  tab.reload()
  tab.click("Undo")
  exchange(tab, :bo, :dev)
  exchange(tab, :cleo, :ada)
  expect stars_shown(tab, ".coach") == "3 of 3 stars"
}

test "a hint can't be copied into a second tab that was already open" {
  (reader, copier) = (open_quietly("/?party=1"), open_quietly("/?party=1"))
  reader.click("Hint")
  exchange(copier, :dev, :esme)
  expect stars_shown(copier, ".coach") == "2 of 3 stars"
  expect copier.stored(:local, "gifts-got-loose.progress") == `{"stars":{"1":2}}`
}

test "a change in a second tab doesn't wipe out the cost of a hint" {
  (reader, other) = (open_quietly("/?party=1"), open_quietly("/?party=1"))
  reader.click("Hint")
  exchange(other, :ada, :bo)
  other.click("Restart")
  reader.reload()
  exchange(reader, :dev, :esme)
  expect stars_shown(reader, ".coach") == "2 of 3 stars"
}

test "a hint in a forgotten tab leaves the game in another, and costs it the third star" {
  (forgotten, busy) = (open_quietly("/?party=16"), open_quietly("/?party=16"))
  exchange_all(busy, [(:ada, :dev), (:bo, :ada)])
  busy.click("Undo")
  forgotten.click("Hint")
  busy.reload()
  expect exchanges_made(busy) == 1 and busy.is_enabled("Redo")
  busy.click("Redo")
  exchange(busy, :bo, :ada)
  expect stars_shown(busy, ".coach") == "2 of 3 stars"
}

// All that a player can do at the first party, short of starting it again once it's won.
type Dodge = exchange | undo | redo | restart | win_and_undo | reload | choose | look_elsewhere

fn back_to_start(tab: BrowserTab) {
  while tab.is_enabled("Undo") { tab.click("Undo") }
}

fn try_dodge(tab: BrowserTab, dodge: Dodge) {
  match dodge {
    :exchange => exchange(tab, :ada, :bo)
    :undo => tab.press("ctrl+z")
    :redo => {
      tab.press("ctrl+shift+z")
      if tab.is_visible("Everyone’s happy!") { tab.click("Undo") }
    }
    :restart => if tab.is_enabled("Restart") { tab.click("Restart") }
    :win_and_undo => {
      back_to_start(tab)
      exchange(tab, :dev, :esme)
      tab.click("Undo")
    }
    :reload => tab.reload()
    :choose => choose_party(tab, 1)
    :look_elsewhere => for number in [2, 1] { choose_party(tab, number) }
  }
}

test "whatever is done after a hint, that game never earns three stars" {
  set_time_limit(120s)
  tab = open_quietly("/?party=1")
  take_hint(tab)
  for _ in 0..2 { try_dodge(tab, Dodge.all[each(0..Dodge.all.size)]) }
  back_to_start(tab)
  exchange(tab, :dev, :esme)
  expect tab.stored(:local, "gifts-got-loose.progress") == `{"stars":{"1":2}}`
}

test "How to play says how long a hint's cost lasts" {
  tab = open_quietly("/")
  tab.click("How to play")
  expect tab.has_text(css("dialog"), "It ends only when you win the party and start it again")
}

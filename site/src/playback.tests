import test_tabs { becomes_true, css, wait }
import ./test_helpers/party_steps {
  exchanges_made, gifts_drawn, pick, picked, score, start_exchange,
}
import ./test_helpers/tab_steps { open_quietly }

with test_tabs

test "both gifts break loose, and the faster is back in its box first" {
  tab = open_quietly("/")
  start_exchange(tab, :dev, :esme)
  expect becomes_true(2s, () => tab.count(css(".loose")) == 2)
  expect becomes_true(3s, () => tab.count(css(".loose")) == 1)
  expect tab.attribute(css(".loose"), "data-gift") == "tortoise"

  // The ending isn't given away while they're still running.
  expect score(tab) == ["1", "1", "0 of 5"] and not tab.is_visible("Everyone’s happy!")
  expect becomes_true(2s, () => tab.is_visible("Everyone’s happy!"))
  expect tab.count(css(".loose")) == 0
}

test "Undo in the middle of a run puts everything back for good" {
  tab = open_quietly("/")
  start = gifts_drawn(tab)
  start_exchange(tab, :cleo, :ada)
  wait(1500ms)
  tab.click("Undo")
  expect gifts_drawn(tab) == start
  wait(5s)
  expect gifts_drawn(tab) == start and exchanges_made(tab) == 0
}

test "picking a guest in the middle of a run settles the gifts at once" {
  tab = open_quietly("/")
  start_exchange(tab, :esme, :dev)
  wait(1s)
  pick(tab, :ada)
  expect gifts_drawn(tab) == [:duckling, :robot, :tortoise, :puppy, :kitten]
  expect picked(tab) == ["Ada"]
}

test "with reduced motion, the gifts arrive without running" {
  tab = open_quietly("/")
  tab.set_reduced_motion(true)
  start_exchange(tab, :dev, :esme)
  expect tab.is_visible("Everyone’s happy!")
}

test "a runner's tag counts down the seats that it has left" {
  tab = open_quietly("/")
  start_exchange(tab, :ada, :bo)
  for to_go in ["3", "2", "1", "0"] {
    expect becomes_true(3s, () => tab.texts(css(".loose[data-gift=kitten] .number-tag")) == [to_go])
  }
}

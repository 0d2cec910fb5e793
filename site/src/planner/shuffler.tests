import test_tabs { BrowserTab, css }
import ../test_helpers/party_steps { gifts_drawn, sleepers }
import ../test_helpers/planner_steps { guests, host_from, verdict }
import ../test_helpers/tab_steps { click_all, open_quietly }

with test_tabs

fn shuffle_for(tab: BrowserTab, par: Int) { click_all(tab, ["Choose par {par}", "Shuffle"]) }

fn excuse(tab: BrowserTab) -> List<Text> { tab.texts(css("#excuse p")) }

test "Shuffle gives the chosen par, or says that no arrangement would do" {
  set_time_limit(120s)
  tab = host_from(18)
  start = guests(tab)
  expect verdict(tab) == "Par 3" and tab.is_disabled("Add a guest")
  shuffle_for(tab, 4)
  expect excuse(tab) == ["No arrangement would do for par 4."]
  expect guests(tab) == start and verdict(tab) == "Par 3" and tab.is_disabled("Undo")

  tab.click("Nap time")
  expect excuse(tab) == []
    and sleepers(tab) == [
      "Dev is happy with the chatterbox, which is asleep",
      "Ivo is happy with the kitten, which is asleep",
    ]

  shuffle_for(tab, 4)
  expect verdict(tab) == "Par 4" and tab.texts(css(".place:has(.tick)")) == ["Dev", "Ivo"]
  tab.click("Tea time")
  expect verdict(tab) == "More than seven gifts are awake"
  expect tab.is_disabled("Shuffle") and tab.is_disabled("Play it")
  for _ in 0..2 { tab.click("Undo") }
  expect guests(tab) == start
}

test "each shuffle moves something, and they aren't all alike" {
  tab = host_from(5)
  var seen = Set<List<Text>>()
  for _ in 0..8 {
    before = gifts_drawn(tab)
    shuffle_for(tab, 2)
    expect verdict(tab) == "Par 2" and gifts_drawn(tab) != before and tab.count(css(".tick")) == 0
    _ = seen.add(guests(tab))
  }

  expect seen.size > 3
}

test "Shuffle says so if the one arrangement that would do is on show" {
  tab = open_quietly("/?plan=nap_time-0451-z1z4")
  shuffle_for(tab, 1)
  expect excuse(tab) == ["This is the only arrangement for par 1."] and verdict(tab) == "Par 1"
  tab.click("Choose par 2")
  expect excuse(tab) == []
}

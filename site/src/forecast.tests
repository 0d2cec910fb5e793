import test_tabs { css }
import ./test_helpers/party_steps { coach, pick, score }
import ./test_helpers/tab_steps { open_quietly, press_all }

with test_tabs

test "the forecast tells both runs, the faster first" {
  tab = open_quietly("/")
  pick(tab, :esme)
  pick(tab, :ada)
  expect coach(tab) == [
    "Esme and Ada exchange boxes",
    "First the kitten runs 3 seats counterclockwise, from Esme to Bo.",
    "Then the duckling runs 2 seats clockwise, from Ada to Cleo.",
    "That would leave 1 of 5 guests happy.",
  ]
  expect tab.texts(css(".counterclockwise .count")) == ["1", "2", "3"]
  expect tab.texts(css(".counterclockwise .count[data-seat='1']")) == ["3"]
  expect tab.texts(css(".clockwise .count[data-seat='2']")) == ["2"]
  expect score(tab) == ["0", "1", "0 of 5"]
}

test "the table shows each gift that would arrive, with a tick if it's wished for" {
  tab = open_quietly("/")
  pick(tab, :esme)
  pick(tab, :dev)
  expect coach(tab)[3] == "That would leave 2 of 5 guests happy."
  for (seat, gift, ticks) in [
    (0, "duckling", 0), (2, "tortoise", 0), (3, "puppy", 1), (4, "kitten", 1),
  ] {
    expect tab.attribute(css(".arrival[data-seat='{seat}']"), "data-gift") == gift
    expect tab.count(css(".arrival[data-seat='{seat}'] .tick")) == ticks
  }

  expect tab.count(css(".arrival")) == 4
}

test "pointing at a second guest gives a forecast, until the pointer leaves" {
  tab = open_quietly("/")
  pick(tab, :dev)
  expect tab.count(css(".forecast")) == 0
  tab.hover(css("#seat-4 .portrait"))
  expect coach(tab)[3] == "That would make everyone happy!"
  expect tab.count(css(".forecast")) == 1 and not tab.is_visible("Go!")
  tab.hover(css("h1"))
  expect tab.count(css(".forecast")) == 0
}

test "the forecast is still told after a sleeper has been picked in vain" {
  tab = open_quietly("/?party=7")
  press_all(tab, ["f", "b", "c"])
  tab.click("Reverse")
  expect tab.is_visible("That would make everyone happy!")
}

test "the gifts that would arrive aren't in bubbles, and are explained here and in How to play" {
  meaning =
    "A tag beside a box shows the gift that would arrive there. A tick means that it’s wished for."
  tab = open_quietly("/")
  pick(tab, :esme)
  expect not tab.is_visible(meaning)
  pick(tab, :dev)
  expect tab.has_text(css(".coach"), meaning)
  expect tab.count(css(".wish > circle")) == 5 and tab.count(css(".arrival > circle")) == 0
  tab.click("How to play")
  expect tab.has_text(css("dialog"), meaning)
}

import test_tabs { BrowserTab, css }
import ./playing { open_quietly, picked, picks_shown, score }

with test_tabs

test "a party can be played by its keys, and so can the next" {
  tab = open_quietly("/")
  for pressed in ["e", "d", "r", "l", "escape"] { tab.press(pressed) }
  expect score(tab) == ["1", "1", "5 of 5"]
  tab.press("ctrl+z")
  expect score(tab) == ["0", "1", "0 of 5"]
  tab.press("ctrl+shift+z")
  expect tab.is_focused("Next party")
  tab.press("enter")
  tab.press("f")
  expect picked(tab) == ["Finn"]
}

test "keys that don't apply do nothing" {
  tab = open_quietly("/")
  for pressed in ["f", "l", "r", "ctrl+z", "a", "l"] { tab.press(pressed) }
  expect score(tab)[0] == "0" and picked(tab) == ["Ada"]
}

test "the focus gives a forecast, as the pointer does" {
  tab = open_quietly("/")
  tab.press_in(css("#seat-3"), "space")
  tab.focus(css("#seat-4"))
  expect tab.is_visible("That would make everyone happy!")
}

test "keys don't reach the table through a dialog" {
  tab = open_quietly("/")
  tab.press("?")
  expect tab.is_visible("From slowest to fastest")
  tab.press("a")
  tab.press("escape")
  expect not tab.is_visible("From slowest to fastest") and picked(tab) == []
}

test "P opens the list of parties" {
  tab = open_quietly("/")
  tab.press("p")
  expect tab.is_visible("You have 0 of 54 stars.")
}

fn hold(tab: BrowserTab, key: Str, repeat_count: Int) {
  tab.key_down(key)
  for _ in 0..repeat_count { tab.key_repeat(key) }
  tab.key_up(key)
}

test "a held key picks, reverses or hints just once" {
  repeat_count = each(1, 2, 7)
  tab = open_quietly("/?party=4")
  hold(tab, "a", repeat_count)
  expect picks_shown(tab) == [0]
  tab.press("c")
  hold(tab, "r", repeat_count)
  expect picks_shown(tab) == [2, 0]
  hold(tab, "t", repeat_count)
  expect picks_shown(tab).size == 1 and tab.is_visible("And then who?")
  tab.press("t")
  expect picks_shown(tab).size == 2 and not tab.is_visible("And then who?")
}

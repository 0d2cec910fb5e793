import test_tabs { BrowserTab, becomes_true, css }
import ./test_helpers/party_steps { exchange, exchanges_made, picked, picks_shown, score }
import ./test_helpers/tab_steps { open_quietly, press_all }

with test_tabs

test "a party can be played by its keys, and so can the next" {
  tab = open_quietly("/")
  press_all(tab, ["e", "d", "r", "l", "escape"])
  expect score(tab) == ["1", "1", "5 of 5"]
  tab.press("ctrl+z")
  expect score(tab) == ["0", "1", "0 of 5"]
  tab.press("ctrl+shift+z")
  expect tab.is_focused("Next party")
  tab.press("enter")
  tab.press("f")
  expect picked(tab) == ["Finn"]
}

test "keys that don't apply do nothing" {
  tab = open_quietly("/")
  press_all(tab, ["f", "l", "r", "ctrl+z", "a", "l"])
  expect exchanges_made(tab) == 0 and picked(tab) == ["Ada"]
}

test "the focus gives a forecast, as the pointer does" {
  tab = open_quietly("/")
  tab.press_in(css("#seat-3"), "space")
  tab.focus(css("#seat-4"))
  expect tab.is_visible("That would make everyone happy!")
}

test "keys don't reach the table through a dialog" {
  tab = open_quietly("/")
  tab.press("?")
  expect tab.is_visible("From slowest to fastest")
  tab.press("a")
  tab.press("escape")
  expect not tab.is_visible("From slowest to fastest") and picked(tab) == []
}

test "P opens the list of parties" {
  tab = open_quietly("/")
  tab.press("p")
  expect tab.is_visible("You have 0 of 54 stars.")
}

fn hold(tab: BrowserTab, key: Str, repeat_count: Int) {
  tab.key_down(key)
  for _ in 0..repeat_count { tab.key_repeat(key) }
  tab.key_up(key)
}

test "a held key picks, reverses or hints just once" {
  repeat_count = each(1, 2, 7)
  tab = open_quietly("/?party=4")
  hold(tab, "a", repeat_count)
  expect picks_shown(tab) == [:ada]
  tab.press("c")
  hold(tab, "r", repeat_count)
  expect picks_shown(tab) == [:cleo, :ada]
  hold(tab, "t", repeat_count)
  expect picks_shown(tab).size == 1 and tab.is_visible("And then who?")
  tab.press("t")
  expect picks_shown(tab).size == 2 and not tab.is_visible("And then who?")
}

// Two players are at the same point, with Ada then Cleo picked.
fn twins() -> List<BrowserTab> {
  ["presser", "holder"].map(browser => {
    tab = open_quietly("/?party=4", browser: browser)
    press_all(tab, ["a", "c"])
    tab
  })
}

fn expect_hold_is_one_press(presser: BrowserTab, holder: BrowserTab, key: Str) {
  presser.press(key)
  holder.key_down(key)

  // A second act can undo the first, so they're compared after each repeat. Space works a button
  // only as it's let go.
  for _ in 0..2 {
    holder.key_repeat(key)
    if key != "space" { expect holder.screen() == presser.screen() }
  }

  holder.key_up(key)
  expect holder.screen() == presser.screen() and picks_shown(holder) == picks_shown(presser)
  expect holder.stored(:local, "gifts-got-loose.muted")
    == presser.stored(:local, "gifts-got-loose.muted")
}

test "holding any shortcut but Undo and Redo does what one press does" {
  set_time_limit(120s)
  commands = commands_for(4).filter(it => it.id is not :at_table(:undo | :redo))
  tabs = twins()
  expect_hold_is_one_press(tabs[0], tabs[1], commands[each(0..commands.size)].keys)
}

test "holding Enter or Space on a control does what one press does" {
  set_time_limit(120s)
  control =
    each(css("#seat-1"), "Reverse", "Let them loose", "Go!", "Hint", "Parties", "How to play")
  tabs = twins()
  for tab in tabs { tab.focus(control) }
  expect_hold_is_one_press(tabs[0], tabs[1], each("enter", "space"))
}

test "Enter that's still held after a win doesn't go on to the next party" {
  tab = open_quietly("/?party=1")
  press_all(tab, ["d", "e"])
  tab.focus("Go!")
  tab.key_down("enter")
  expect becomes_true(10s, () => tab.is_visible("Next party"))
  tab.key_repeat("enter")
  expect tab.address() == "/?party=1" and tab.is_focused("Next party")
}

test "Undo and Redo repeat while they're held" {
  tab = open_quietly("/?party=4")
  for _ in 0..4 { exchange(tab, :ada, :bo) }
  tab.key_down("ctrl")
  hold(tab, "z", 2)
  expect exchanges_made(tab) == 1
  tab.key_down("shift")
  hold(tab, "z", 1)
  expect exchanges_made(tab) == 3
}

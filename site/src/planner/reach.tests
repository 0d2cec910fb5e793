// The planner on a small phone, and by keyboard alone.
import test_tabs { css }
import ../test_helpers/party_steps { exchange_by_keys, picked, portrait, start_exchange_by_keys }
import ../test_helpers/planner_steps { first_plan, guests, host_from, verdict }
import ../test_helpers/tab_steps {
  expect_no_sideways_scroll, is_in_window, open_on_phone, open_quietly, tab_to_and_press,
}

with test_tabs

test "a plan can be made by touch on a small phone, with its par always on the screen" {
  set_time_limit(120s)
  tab = open_on_phone("/?party=4", 360)
  for target in ["Parties", "Host a party"] { tab.tap(target) }
  for target in [
    "Add a guest", portrait(:ada), portrait(:esme), portrait(:bo), "Wish for the hare",
    portrait(:ada), "Wish for the robot", "Remove last guest",
  ] {
    tab.tap(target)
    expect is_in_window(tab, css("#verdict"), 640)
    expect_no_sideways_scroll(tab)
  }

  tab.reload()
  expect guests(tab) == first_plan and verdict(tab) == "Par 2"
}

test "the widest title and the largest plan fit a small phone" {
  set_time_limit(120s)
  tab = open_on_phone("/?plan=nap_time-069327184-128z0976z&title={"W".repeat(30)}", each(320, 360))
  for target in ["Tea time", "Undo", "Play it", "Share", "Parties"] {
    tab.tap(target)
    expect_no_sideways_scroll(tab, of: "html, dialog, h2")
  }
}

test "on a phone, the news that no arrangement would do is clear of the bar" {
  tab = open_on_phone("/?plan=bedtime-0251-zzzz", 360)
  tab.tap("Shuffle")
  excuse = tab.bounding_box(css("#excuse p"))
  expect excuse.y >= 0.0 and excuse.y + excuse.height <= tab.bounding_box(css(".verdict-bar")).y
}

test "a plan can be made and played by keyboard alone" {
  set_time_limit(120s)
  tab = open_quietly("/?party=4")
  tab.press("p")
  for target in ["Host a party", "Add a guest", css("#seat-0"), css("#seat-4")] {
    tab_to_and_press(tab, target)
  }

  tab.press("b")
  tab_to_and_press(tab, "Wish for the hare")
  expect tab.is_focused(css("#seat-1"))
  tab.press("a")
  for target in ["Wish for the robot", "Remove last guest"] { tab_to_and_press(tab, target) }
  tab.reload()
  expect guests(tab) == first_plan and verdict(tab) == "Par 2"
  tab_to_and_press(tab, "Play it")
  start_exchange_by_keys(tab, :ada, :bo)
  exchange_by_keys(tab, :cleo, :bo)
  expect tab.is_visible("Everyone’s happy!")
}

test "in the planner a held key acts once, and only Undo repeats" {
  tab = host_from(4)
  tab.focus("Add a guest")
  for key in ["enter", "a"] {
    tab.key_down(key)
    tab.key_repeat(key)
    tab.key_up(key)
  }

  expect guests(tab).size == 5 and picked(tab) == ["Ada"]
  for _ in 0..2 { tab.click("Add a guest") }
  for key in ["ctrl", "z"] { tab.key_down(key) }
  tab.key_repeat("z")
  expect guests(tab).size == 5
}

test "How to play explains hosting, and opens from the planner" {
  tab = host_from(4)
  tab.press("?")
  expect tab.is_visible("Hosting") and tab.has_text(css("dialog"), "opens a planner with a copy")
}

import test_tabs { css, role }
import ../test_helpers/party_steps {
  choose_party, exchange, exchanges_made, gifts_drawn, pick, picked, score, sleepers,
}
import ../test_helpers/planner_steps {
  first_plan, give_title, guests, host, host_from, swap, verdict, wish,
}
import ../test_helpers/tab_steps { click_all, notices, open_quietly, press_all }
import ../test_helpers/words

with test_tabs

test "guests, boxes and wishes can be changed, and the plan survives a reload" {
  tab = host_from(4)
  expect verdict(tab) == "Par 2" and tab.is_disabled("Remove last guest")
  tab.click("Add a guest")
  expect guests(tab)[4] == "Esme is happy with the chatterbox, which runs 2"
  expect verdict(tab) == "Par 3"
  swap(tab, :ada, :esme)
  expect verdict(tab) == "Par 2"
  wish(tab, :bo, "hare")
  expect gifts_drawn(tab)[2] == :hare
  wish(tab, :ada, "robot")
  expect guests(tab)[3] == "Dev is happy with the tortoise, which runs 1"
  tab.click("Remove last guest")
  tab.reload()
  expect guests(tab) == first_plan and verdict(tab) == "Par 2"
}

test "a plan with no par says why, and can't be played from the planner or an address" {
  tab = host_from(4)
  tab.click("Bedtime")
  swap(tab, :ada, :dev)
  expect sleepers(tab) == ["Ada is happy with the tortoise, which is asleep"]
  expect verdict(tab) == "Par 1" and tab.is_enabled("Play it")
  swap(tab, :cleo, :dev)
  expect verdict(tab) == "This party can’t be solved" and tab.is_disabled("Play it")
  expect tab.address() == "/?plan=bedtime-0251-z1z2"

  other = open_quietly("/?party=hosted-bedtime-0251-z1z2")
  expect other.is_visible(words.no_party) and other.is_visible("Tea time · Party 1 of 18")

  swap(tab, :bo, :dev)
  expect verdict(tab) == "Everyone’s happy already" and tab.is_disabled("Play it")
  click_all(tab, ["Undo", "Tea time"])
  expect sleepers(tab) == [] and verdict(tab) == "Par 2"
}

test "at nap time, a gift that's home can be put to sleep or woken, and wakes if it's moved" {
  tab = host_from(7)
  asleep: List<Text> = ["Cleo is happy with the tortoise, which is asleep"]
  expect verdict(tab) == "Par 1" and sleepers(tab) == asleep
  pick(tab, :ada)
  expect tab.is_disabled("Put it to sleep")
  pick(tab, :cleo)
  expect sleepers(tab) == [] and verdict(tab) == "Par 3"
  swap(tab, :ada, :cleo)
  expect sleepers(tab) == [] and verdict(tab) == "Par 2"
  pick(tab, :cleo)
  tab.click("Put it to sleep")
  expect sleepers(tab) == asleep and verdict(tab) == "Par 1"
  pick(tab, :cleo)
  tab.click("Wake it up")
  expect sleepers(tab) == [] and verdict(tab) == "Par 2"
}

test "the plan is a copy of the party's start, and is separate from it" {
  tab = open_quietly("/?party=16")
  exchange(tab, :ada, :dev)
  host(tab)
  expect gifts_drawn(tab) == [:robot, :puppy, :kitten, :mouse, :racer, :duckling]
  tab.click("Play it")
  expect tab.texts(css("h2")) == ["A party for you"] and score(tab) == ["0", "3", "0 of 6"]
  choose_party(tab, 16)
  expect exchanges_made(tab) == 1
  tab.click("Share")
  expect tab.copied() == "https://page.test/?party=16"
}

test "Undo takes back each change to the table, even after a reload, and leaves the title" {
  tab = host_from(7)
  start = guests(tab)
  tab.click("Add a guest")
  added = guests(tab)
  tab.click("Tea time")
  give_title(tab, "Mine")

  // These change nothing, so they aren't steps.
  tab.click("Tea time")
  wish(tab, :ada, "hare")
  swap(tab, :bo, :bo)

  tab.reload()
  tab.click("Undo")
  expect guests(tab) == added and tab.is_visible("Nap time · Planner")
  tab.press("ctrl+z")
  expect guests(tab) == start and tab.is_disabled("Undo") and tab.value(css("#title")) == "Mine"
}

test "Back returns to the plan, and hosting again starts afresh" {
  tab = host_from(4)
  tab.click("Add a guest")
  give_title(tab, "Mine")
  tab.click("Play it")
  tab.back()
  expect verdict(tab) == "Par 3" and tab.value(css("#title")) == "Mine" and tab.is_enabled("Undo")
  tab.click("Play it")
  host(tab)
  expect verdict(tab) == "Par 3" and tab.value(css("#title")) == "" and tab.is_disabled("Undo")
}

test "each tab has its own plan, which needs no room in the browser" {
  (one, other) = (host_from(4), host_from(7))
  one.set_storage_full(each(true, false))
  for tab in [one, other, one] { tab.click("Add a guest") }
  one.click("Undo")
  for tab in [one, other] { tab.reload() }
  expect guests(one).size == 5 and guests(other).size == 7
}

test "typing a title sets off no shortcut, and stops at thirty characters" {
  tab = host_from(4)
  tab.click("Add a guest")
  before = guests(tab)
  give_title(tab, "a hat trick")
  press_all(tab, ["p", "?", "ctrl+z"])
  expect picked(tab) == [] and guests(tab) == before and not tab.is_visible(role(:dialog))

  pick(tab, :ada)
  give_title(tab, "🎂".repeat(31))
  tab.press("escape")
  expect picked(tab) == ["Ada"] and tab.value(css("#title")) == "🎂".repeat(30)
  tab.click("Play it")
  expect tab.texts(css("h2")) == ["🎂".repeat(30)]
}

test "a mangled plan gets the notice, which hosting leaves behind" {
  tab = open_quietly("/?plan=tea_time-0251-512")
  expect tab.is_visible(words.no_party) and tab.address() == "/?party=1"
  host(tab)
  tab.back()
  expect not tab.is_visible(words.no_party) and tab.address() == "/?party=1"
  tab.visit("/?party=5&plan=tea_time-0251-5120")
  expect tab.texts(css("h2")) == ["Pass the jelly"]
}

test "the planner has no keys for playing, and can't be opened with too long a title" {
  address = "/?plan=tea_time-1850-5180&title=Zo%C3%AB"
  tab = open_quietly(address)
  press_all(tab, ["a", "l", "r", "t"])
  expect picked(tab) == ["Ada"] and tab.address() == address
  tab.press("p")
  expect tab.is_visible("You have 0 of 54 stars.")
  expect tab.count(css("button", text: "Host a party")) == 0
  tab.visit("/?plan=tea_time-1850-5180&title={"x".repeat(31)}")
  expect notices(tab) == [words.no_party] and tab.address() == "/?party=1"
}

// Plans at random beside the plain model of planning, and compares them after each step.
import random
import test_tabs { BrowserTab, css }
import ../rules/model { Table }
import ../rules/plan_model { Change, Sketch, sketch_of_party }
import ../test_helpers/party_steps { Guest, gifts_drawn, pick, picked }
import ../test_helpers/planner_steps { host_from, swap, verdict, wish }
import ../test_helpers/tab_steps { open_quietly }

with test_tabs

fn make(tab: BrowserTab, sketch: Sketch, change: Change) {
  match change {
    :add_guest => tab.click("Add a guest")
    :remove_guest => tab.click("Remove last guest")
    :wish(seat, gift) => wish(tab, Guest.all[seat], gift.label)
    :swap(a, b) => swap(tab, Guest.all[a], Guest.all[b])
    :switch_to(chapter) => tab.click(chapter.title)
    :toggle_nap(seat) => {
      pick(tab, Guest.all[seat])
      can_nap = sketch.after(change) != sketch
      expect tab.count(css(".nap button:enabled")) == if can_nap { 1 } else { 0 }
      if can_nap { tab.click(css(".nap button")) } else { tab.press("escape") }
    }
  }
}

fn expect_shown(tab: BrowserTab, sketch: Sketch) {
  seats = sketch.seats
  expect gifts_drawn(tab) == seats.map(it => it.gift) and picked(tab) == []
  expect tab.is_visible("{sketch.chapter.title} · Planner")
  for at, it in seats {
    expect tab.attribute(css("#seat-{at} .wish"), "data-gift") == it.wish.name
    expect (tab.count(css(".asleep[data-gift={it.gift.name}]")) == 1) == it.is_asleep
  }

  start = Table {
    wishes: seats.map(it => it.wish),
    gifts: seats.map(it => it.gift),
    nappers: List.filled_by(seats.size, at => Size(at)).filter(at => seats[at].is_asleep),
    is_bedtime: sketch.chapter == :bedtime,
  }

  said = verdict(tab)
  expect tab.is_enabled("Play it") == said.starts_with("Par")
  expect (said == "Everyone’s happy already") == start.is_won()
  if start.is_won() { return }
  expect (said == "More than seven gifts are awake") == (seats.count(it => not it.is_asleep) > 7)
  if said.starts_with("More") { return }

  // The model is too slow to go deeper.
  expect (said == "Par 1") == start.can_be_won_within(1)
  expect (said == "Par 1" or said == "Par 2") == start.can_be_won_within(2)
}

test "the planner keeps step with the model, whatever the host does" {
  set_time_limit(120s)
  number = each(4, 7, 13, 18)
  var rng = random.new(number)
  var sketches: List<Sketch> = [sketch_of_party(number)]
  tab = host_from(number)
  for _ in 0..40 {
    now = copy sketches[sketches.size - 1]
    expect_shown(tab, now)
    expect tab.is_enabled("Undo") == (sketches.size > 1)
    match rng.below(8) {
      0 => tab.reload()
      1 => {
        tab.press("ctrl+z")
        sketches.truncate(max(sketches.size - 1, 1))
      }
      else => {
        change = now.random_change(edit rng)
        make(tab, now, change)
        if now.after(change) != now { sketches.push(now.after(change)) }
      }
    }
  }
}

test "pressing things at random in the planner breaks nothing" {
  set_time_limit(120s)
  open_quietly("/?plan={each("tea_time-0251-5120", "nap_time-860234-48z623")}").run_random_steps(60)
}

// Steps and questions for the planner.
import test_tabs { BrowserTab, css }
import ./party_steps { Guest, pick }
import ./tab_steps { click_all, open_quietly }

pub fn host(tab: BrowserTab) { click_all(tab, ["Parties", "Host a party"]) }

pub fn host_from(number: Int) -> BrowserTab {
  tab = open_quietly("/?party={number}")
  host(tab)
  tab
}

pub fn swap(tab: BrowserTab, a: Guest, b: Guest) {
  for guest in [a, b] { pick(tab, guest) }
}

pub fn wish(tab: BrowserTab, guest: Guest, label: Str) {
  pick(tab, guest)
  tab.click("Wish for the {label}")
}

pub fn give_title(tab: BrowserTab, title: Str) { tab.type(css("#title"), title) }

pub fn verdict(tab: BrowserTab) -> Text { tab.texts(css("#verdict"))[0] }

// What a screen reader says of each guest.
pub fn guests(tab: BrowserTab) -> List<Text> {
  List.filled_by(tab.count(css(".place")), seat => tab.name_of(css("#seat-{seat}")))
}

// The plan that make_first_plan leaves on show. Ada then Bo, and Cleo then Bo, wins it.
pub const first_plan: List<Text> = [
  "Ada has the tin mouse, which runs 3, and wants the robot",
  "Bo has the robot, which runs 1, and wants the hare",
  "Cleo has the hare, which runs 5, and wants the tin mouse",
  "Dev is happy with the tortoise, which runs 1",
]

pub fn make_first_plan() -> BrowserTab {
  tab = host_from(4)
  tab.click("Add a guest")
  swap(tab, :ada, :esme)
  wish(tab, :bo, "hare")
  wish(tab, :ada, "robot")
  tab.click("Remove last guest")
  tab
}

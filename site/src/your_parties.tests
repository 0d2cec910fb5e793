import test_tabs { BrowserTab, css }
import ./test_helpers/party_steps {
  exchange, exchange_all, exchanges_made, score, stars_shown, start_exchange_by_keys, take_hint,
}
import ./test_helpers/planner_steps {
  first_plan, give_title, guests, host, host_from, make_first_plan,
}
import ./test_helpers/tab_steps { click_all, open_quietly, press_all, send_to_friend }

with test_tabs

// Ada then Bo, and Cleo then Bo, wins the first two.
const first = "/?party=hosted-tea_time-1850-5180"
const second = "/?party=hosted-nap_time-1850-5180"
const third = "/?party=hosted-nap_time-860234-48z623"

// Each row's title and how many of its stars are lit.
fn rows(tab: BrowserTab) -> List<(Text, Int)> {
  tab.click("Parties")
  titles = tab.texts(css("#your-parties b"))
  shown = List.filled_by(titles.size, at => {
    (titles[at], tab.count(css("#your-parties li:nth-of-type({at + 1}) .lit")))
  })

  expect tab.is_visible(css("#your-parties p")) == titles.is_empty()
  tab.click("Close")
  shown
}

fn titles(tab: BrowserTab) -> List<Text> { rows(tab).map(row => row.0) }

fn remove_row(tab: BrowserTab, title: Str) {
  click_all(tab, ["Parties", "Remove {title}", "Close"])
}

test "a friend gets the party that was shared, and it's listed once they've played" {
  title = "Zoë & <b>Bo</b> #1 🎂"
  tab = make_first_plan()
  give_title(tab, title)
  click_all(tab, ["Play it", "Share"])
  expect rows(tab) == [(title, 0)]

  friend = send_to_friend(tab)
  expect guests(friend) == first_plan and friend.texts(css("h2")) == [title]
  expect score(friend)[1] == "2" and rows(friend) == []
  exchange_all(friend, [(:ada, :bo), (:cleo, :bo)])
  expect stars_shown(friend, ".coach") == "3 of 3 stars" and rows(friend) == [(title, 3)]
  friend.click("Parties")
  expect friend.texts(css("#your-parties small")) == ["Par 2 · Tea time"]
  expect friend.is_visible("You have 0 of 54 stars.")
}

test "a new title leaves the game and the hint's cost, and Remove lasts" {
  tab = make_first_plan()
  give_title(tab, "One")
  click_all(tab, ["Play it", "Hint"])
  tab.press("escape")
  exchange(tab, :ada, :bo)
  host(tab)
  give_title(tab, "Two")
  tab.click("Play it")
  expect exchanges_made(tab) == 1
  exchange(tab, :cleo, :bo)
  expect stars_shown(tab, ".coach") == "2 of 3 stars" and rows(tab) == [("Two", 2)]
  remove_row(tab, "Two")
  tab.reload()
  expect rows(tab) == []
}

test "the list is in order of play, and a look changes nothing" {
  tab = open_quietly("/")
  for address in ["{second}&title=B", "{first}&title=A", third] {
    tab.visit(address)
    exchange(tab, :ada, :dev)
  }

  tab.visit("{second}&title=C")
  expect titles(tab) == ["A party for you", "A", "B"]
  tab.click(each("Undo", "Restart", "Hint"))
  expect titles(tab) == ["C", "A party for you", "A"]
}

test "only an exchange lists a friend's party, and no other kind is ever listed" {
  tab = open_quietly(first)
  press_all(tab, ["t", "t", "escape"])
  tab.click("Share")
  for code in ["4", "2027-01-09", "tea_time-1"] {
    tab.visit("/?party={code}")
    exchange(tab, :ada, :bo)
  }

  expect rows(tab) == []
}

test "a row opens its party, or opens it again, and keeps its best stars" {
  tab = open_quietly("{first}&title=A")
  exchange_all(tab, [(:ada, :bo), (:cleo, :bo)])
  click_all(tab, ["Parties", css("#your-parties a")])
  expect exchanges_made(tab) == 0
  take_hint(tab)
  exchange_all(tab, [(:ada, :bo), (:cleo, :bo)])
  expect stars_shown(tab, ".coach") == "2 of 3 stars" and rows(tab) == [("A", 3)]

  host(tab)
  click_all(tab, ["Parties", css("#your-parties a")])
  expect tab.address() == "{first}&title=A" and tab.texts(css("h2")) == ["A"]
}

test "Remove forgets a party's stars and leaves its game, and only new play brings it back" {
  tab = open_quietly("{first}&title=A")
  exchange_all(tab, [(:ada, :bo), (:cleo, :bo)])
  tab.click("Undo")
  remove_row(tab, "A")
  tab.reload()
  expect exchanges_made(tab) == 1
  click_all(tab, ["Undo", "Redo"])
  expect rows(tab) == []
  if each(true, false) {
    exchange(tab, :ada, :dev)
    expect rows(tab) == [("A", 0)]
  } else {
    tab.click("Redo")
    expect rows(tab) == [("A", 3)]
  }
}

test "two tabs never lose each other's entries or stars" {
  (one, other) = (open_quietly("{first}&title=A"), open_quietly("{second}&title=B"))
  (twin, planner) = (open_quietly("{first}&title=A"), host_from(7))
  for tab in [one, other] { exchange(tab, :ada, :bo) }
  for tab in [one, other] { exchange(tab, :cleo, :bo) }
  one.click("Parties")
  exchange(twin, :ada, :dev)
  planner.click("Play it")
  expect one.texts(css("#your-parties b")) == ["A party for you", "A", "B"]
  one.click("Remove A party for you")
  expect rows(other) == [("A", 3), ("B", 3)]
}

test "a party stays listed when its game is dropped, and beside entries that are damaged" {
  set_time_limit(120s)
  tab = open_quietly("{first}&title=A")
  tab.store(:local, "{key_prefix}hosted-nap_time-1850-5180", "nonsense")
  tab.store(:local, "{key_prefix}nonsense", `{"turn":1,"title":"B","par":1,"stars":0}`)
  exchange(tab, :ada, :bo)
  for seed in 0..20 {
    tab.visit("/?party=tea_time-{seed}")
    start_exchange_by_keys(tab, :ada, :bo)
  }

  tab.visit(first)
  expect exchanges_made(tab) == 0 and rows(tab) == [("A", 0)]
}

test "if the browser can't save, the list lasts as long as the page" {
  tab = make_first_plan()
  tab.set_storage_full(true)
  tab.click("Play it")
  exchange_all(tab, [(:ada, :bo), (:cleo, :bo)])
  expect rows(tab) == [("A party for you", 3)]
  remove_row(tab, "A party for you")
  expect rows(tab) == []
}

test "an entry and a game that an earlier version saved still open" {
  tab = open_quietly("/")
  tab.store(
    :local,
    "gifts-got-loose.yours.hosted-tea_time-1850-5180",
    `{"turn":7,"title":"Zoë","par":2,"stars":3}`,
  )
  tab.store(
    :local,
    "gifts-got-loose.game.hosted-tea_time-1850-5180",
    `{"turn":3,"game":{"exchanges":[{"clockwise":0,"counterclockwise":1}],"made_count":0,"was_hinted":true}}`,
  )
  expect rows(tab) == [("Zoë", 3)]
  tab.click("Parties")
  expect tab.texts(css("#your-parties small")) == ["Par 2 · Tea time"]
  tab.click(css("#your-parties a"))
  expect exchanges_made(tab) == 0
  tab.click("Redo")
  exchange(tab, :cleo, :bo)
  expect stars_shown(tab, ".coach") == "2 of 3 stars" and rows(tab) == [("Zoë", 3)]
}

// What Share and Share my game copy. Playing on from that is in friends_game.tests.
import test_tabs { css, role }
import ./test_helpers/party_steps {
  exchange, exchanges_made, gifts_drawn, picked, score, sleepers, start_exchange,
}
import ./test_helpers/tab_steps {
  click_all, copied_address, friends_origin, open_quietly, press_all, send_game, send_to_friend,
}
import ./test_helpers/words

with test_tabs

test "every kind of party has Share, which copies its address and says so" {
  code = each("16", "2027-01-09", "nap_time-42", "hosted-tea_time-1850-5180")
  tab = open_quietly("/?from=mail&party={code}")
  expect not tab.is_visible(words.copied)
  tab.click("Share")
  expect tab.copied() == "https://page.test/?party={code}"
  expect tab.is_visible(words.copied) and not tab.is_visible(role(:dialog))
}

test "a shared address has the title, whatever is in it" {
  title = "a%2Bb%20%26%23%2541%3F%3D%2F..%5C%F0%9F%8E%82"
  tab = open_quietly("/?party=hosted-tea_time-1850-5180&title={title}")
  tab.click("Share")
  friend = send_to_friend(tab)
  expect friend.texts(css("h2")) == [`a+b &#%41?=/..\🎂`]
    and gifts_drawn(friend) == gifts_drawn(tab)
}

data NoClipboard {}

NoClipboard is Copier {
  fn write(self, _text: Str) -> Copier.write { :refused }
}

test "a browser that can't copy shows the address" with Copier = NoClipboard {} {
  tab = open_quietly("/?party=16")
  tab.click("Share")
  expect tab.value(role(:field)) == "https://page.test/?party=16" and tab.is_focused(role(:field))
  press_all(tab, ["a", "escape"])
  expect not tab.is_visible(words.copied) and picked(tab) == [] and tab.is_focused("Share")
}

test "exchanges that were undone aren't shared, and Share still gives the party's start" {
  tab = open_quietly("/?party=4")
  exchange(tab, :ada, :cleo)
  exchange(tab, :ada, :bo)
  tab.click("Undo")
  friend = send_game(tab)
  expect exchanges_made(friend) == 1
    and gifts_drawn(friend)[0] == :robot
    and friend.is_disabled("Redo")
  friend.click("Share")
  expect friend.copied() == "{friends_origin}/?party=4"
  friend.click("Undo")
  expect exchanges_made(friend) == 0 and gifts_drawn(friend)[0] == :mouse
  click_all(friend, ["Redo", "Share"])
  expect friend.copied() == "{friends_origin}/?party=4"
}

test "Share my game is enabled just while there's an exchange and no win" {
  tab = open_quietly("/?party=4")
  expect tab.is_disabled(words.share_game)
  exchange(tab, :ada, :cleo)
  expect tab.is_enabled(words.share_game)
  tab.click("Undo")
  expect tab.is_disabled(words.share_game)
  tab.click("Redo")
  expect tab.is_enabled(words.share_game)
  start_exchange(tab, :cleo, :dev)
  expect tab.is_visible("They’re loose!") and tab.is_disabled(words.share_game)
  tab.click("Skip")
  expect tab.is_visible("Everyone’s happy!") and tab.is_disabled(words.share_game)
}

test "every kind of party's game can be shared, and passed on" {
  (code, title) = each(
    ("16", ""),
    ("2027-03-01", ""),
    ("bedtime-42", ""),
    ("hosted-tea_time-1850-5180", "&title=%23ab%26"),
  )
  tab = open_quietly("/?from=mail&party={code}{title}")
  exchange(tab, :bo, :dev)
  friend = send_game(tab)
  expect tab.copied() == "https://page.test/?party=shared-{code}{title}#bd"
  expect gifts_drawn(friend) == gifts_drawn(tab) and sleepers(friend) == sleepers(tab)
  expect score(friend) == score(tab) and friend.texts(css("h2")) == tab.texts(css("h2"))
  friend.click(words.share_game)
  expect friend.copied() == "{friends_origin}/?party=shared-{code}{title}#bd"
}

test "a game far too long for a server to take in an address is shared whole" {
  set_time_limit(120s)
  address = "/?party=shared-4#{List.filled(10_000, "ab").join("-")}"
  tab = open_quietly(address)
  expect exchanges_made(tab) == 10000
  tab.click(words.share_game)
  expect copied_address(tab) == address
}

test "a browser that can't copy shows the game's address" with Copier = NoClipboard {} {
  tab = open_quietly("/?party=16")
  exchange(tab, :ada, :dev)
  tab.click(words.share_game)
  expect tab.value(role(:field)) == "https://page.test/?party=shared-16#ad"
  expect tab.is_visible("Share this game") and tab.is_focused(role(:field))
  tab.press("escape")
  expect not tab.is_visible(words.copied) and tab.is_focused(words.share_game)
}

test "How to play explains Share my game" {
  tab = open_quietly("/?party=4")
  tab.press("?")
  expect tab.has_text(css("dialog"), "Share my game copies an address")
  expect tab.has_text(css("dialog"), "it costs them that star too")
  expect tab.has_text(css("dialog"), "Open my game takes you back to yours")
}

import test_tabs { css, role }
import ./playing { gifts_drawn, open_quietly, picked, send_to_friend }

with test_tabs

const copied = "The address is copied."

test "every kind of party has Share, which copies its address and says so" {
  code = each("16", "2027-01-09", "nap_time-42", "hosted-tea_time-1850-5180")
  tab = open_quietly("/?from=mail&party={code}")
  expect not tab.is_visible(copied)
  tab.click("Share")
  expect tab.copied() == "https://page.test/?party={code}"
  expect tab.is_visible(copied) and not tab.is_visible(role(:dialog))
}

test "a shared address has the title, whatever is in it" {
  title = "a%2Bb%20%26%23%2541%3F%3D%2F..%5C%F0%9F%8E%82"
  tab = open_quietly("/?party=hosted-tea_time-1850-5180&title={title}")
  tab.click("Share")
  friend = send_to_friend(tab)
  expect friend.texts(css("h2")) == [`a+b &#%41?=/..\🎂`]
    and gifts_drawn(friend) == gifts_drawn(tab)
}

data NoClipboard {}

NoClipboard is Copier {
  fn write(self, _text: Str) -> Copier.write { :refused }
}

test "a browser that can't copy shows the address" with Copier = NoClipboard {} {
  tab = open_quietly("/?party=16")
  tab.click("Share")
  expect tab.value(role(:field)) == "https://page.test/?party=16" and tab.is_focused(role(:field))
  for pressed in ["a", "escape"] { tab.press(pressed) }
  expect not tab.is_visible(copied) and picked(tab) == [] and tab.is_focused("Share")
}

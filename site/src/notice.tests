import test_tabs { BrowserTab, css, role, wait }
import ./playing { choose_party, exchange, open_quietly, pick, start_exchange }

with test_tabs

const notice = "That address names no party, so here’s another."

test "a mangled link opens the usual party and says so, until the first exchange" {
  tab = open_quietly("/?party={each("19", "bedtime-", "2027-02-30")}")
  expect tab.is_visible("Tea time · Party 1 of 18") and tab.address() == "/?party=1"
  expect tab.texts(role(:alert)) == [notice]
  exchange(tab, 3, 4)
  expect not tab.is_visible(notice)
}

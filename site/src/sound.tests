import test_tabs { BrowserTab, open_tab, wait }
import ./test_helpers/tab_steps { press_all }

type Ear { notes: List<Note> = [] }

Ear is Speaker {
  fn play(edit self, note: Note) { @notes.push(note) }
}

// This makes every kind of sound: a sleeper's yawn, two picks, both runs and the fanfare.
fn win_party_seven(tab: BrowserTab) {
  press_all(tab, ["c", "b", "f", "l"])
  wait(6s)
  expect tab.is_visible("Everyone’s happy!")
  tab.click("Restart")
}

test "the page is silent just while the sound is off" with test_tabs, Speaker = Ear {} {
  tab = open_tab("/?party=7")
  win_party_seven(tab)
  heard = copy Speaker.notes
  expect heard[..tunes.yawn.size] == tunes.yawn
  expect heard[heard.size - tunes.fanfare.size..] == tunes.fanfare

  tab.click("Turn sound off")
  win_party_seven(tab)
  tab.reload()
  win_party_seven(tab)
  expect Speaker.notes == heard

  tab.click("Turn sound on")
  win_party_seven(tab)
  expect Speaker.notes == heard + heard
}

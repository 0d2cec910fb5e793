// Tells the player what came of the address that they opened.
import ./bad_address
import ./shown_game { Greeting }

pub view BadAddress() {
  for fault in bad_address.faults {
    <div class="notice"><Alert words={fault.words}/></div>
  }
}

pub view Welcome(greeting: Greeting, on.open_own_game) {
  <div class="notice welcome">
    <Alert words="A friend got this far. Can you finish?"/>
    if greeting.was_hinted { <Alert words="A hint was used, so two stars is the most."/> }
    if greeting.would_replace_game {
      <div class="offer">
        <Alert words="Playing on replaces your own game here."/>
        <button on.click={on.open_own_game()}>"Open my game"</button>
      </div>
    }
  </div>
}

view Alert(words: Str) {
  var has_page_loaded = false

  // A screen reader passes over an alert that comes with the page, so the words are put in afresh.
  task announce {
    await sleep(1s)
    @has_page_loaded = true
  }

  <p role="alert"><span key={@has_page_loaded}>{words}</span></p>
}

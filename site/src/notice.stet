// Tells the player what came of the address that they opened.

pub view Notice(words: Str, is_welcome: Bool = false) {
  var has_page_loaded = false

  // A screen reader passes over an alert that comes with the page, so the words are put in afresh.
  task announce {
    await sleep(1s)
    @has_page_loaded = true
  }

  <p class="notice" class.welcome={is_welcome} role="alert">
    <span key={@has_page_loaded}>{words}</span>
  </p>
}

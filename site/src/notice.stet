// Tells the player that this isn't the party that their address asked for.

pub view Notice() {
  var has_page_loaded = false

  // A screen reader passes over an alert that comes with the page, so the words are put in afresh.
  task announce {
    await sleep(1s)
    @has_page_loaded = true
  }

  <p class="notice" role="alert">
    <span key={@has_page_loaded}>"That address names no party, so here’s another."</span>
  </p>
}

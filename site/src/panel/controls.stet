// The score so far, and the buttons that step back and forth.
import icons { Icon }
import ../game { game }

pub view Score(play: game, par: Int) {
  <dl class="score">
    <div><dt>"Exchanges"</dt><dd id="exchanges">"{play.exchange_count}"</dd></div>
    <div><dt>"Par"</dt><dd id="par">"{par}"</dd></div>
    <div>
      <dt>"Happy"</dt>
      <dd id="happy">"{play.seating.happy_count()} of {play.seating.seat_count()}"</dd>
    </div>
  </dl>
}

pub view Tools(play: game) {
  <div class="tools">
    <button class="on-wall" disabled={not play.can_undo} on.click={play.undo_exchange()}>
      <Icon name={icons.undo_2}/>"Undo"
    </button>
    <button class="on-wall" disabled={not play.can_redo} on.click={play.redo_exchange()}>
      <Icon name={icons.redo_2}/>"Redo"
    </button>
    <button class="on-wall" disabled={not play.can_undo} on.click={play.start_over()}>
      <Icon name={icons.skip_back}/>"Restart"
    </button>
    <button class="on-wall" disabled={play.is_won} on.click={play.ask_for_hint()}>
      <Icon name={icons.lightbulb}/>"Hint"
    </button>
  </div>
}

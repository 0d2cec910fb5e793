// All that the player can do at the table: picks, forecasts, hints and moves.
import ./playback { playback }
import ./rules/choice { Choice }
import ./rules/party { Stars }
import ./shown_game { Move, shown_game }
import ./sound
import ./tunes

// on.play follows any move, or a hint that finds a solution.
pub helper game(shown: shown_game, par: Int, on.play, on.exchange, on.win: Stars) {
  pub var choice = Choice.nobody

  // A guest who was just picked in vain, because their gift is asleep.
  pub var disturbed: Size? = none

  // The guest under the pointer or the keyboard's focus.
  var considered: Size? = none

  live player = playback()

  pub live round = shown.attempt.round()
  pub live exchange_count = shown.attempt.made_count
  pub live scene = @player.scene
  pub live beat_fraction = @player.fraction

  // The seating that's on show, which is still the old one while the gifts are running.
  pub live seating = if @scene is some(scene) { scene.before } else { @round.seating }
  pub live is_won = @seating.is_solved()
  pub live stars = shown.attempt.stars(par)
  pub live can_undo = shown.attempt.can_undo()
  pub live can_redo = shown.attempt.can_redo()

  // What the picked pair would do. With one guest picked, the one being considered makes the pair.
  pub live forecast = {
    pair = match (@choice, @considered) {
      (:one(_), some(seat)) => @choice.picking(seat, @seating).pair()
      else => @choice.pair()
    }

    pair.map(it => @seating.exchange(it))
  }

  task celebrate {
    run while @is_won

    sound.play(tunes.fanfare)
  }

  fn make(move: Move) {
    shown.make(move)
    on.play()
    if shown.attempt.is_won() { on.win(@stars) }
  }

  pub fn consider(seat: Size?) { @considered = seat }

  pub fn pick(seat: Size) {
    @player.skip()
    if @is_won { return }
    @considered = none
    @disturbed = if @seating.is_awake(seat) { none } else { seat }
    @choice = @choice.picking(seat, @seating)
    sound.play(if @disturbed is none { tunes.tune_for_pick(seat) } else { tunes.yawn })
  }

  pub fn reverse_choice() {
    if @choice is :two(pair) { @choice = :two(pair.reversed()) }
  }

  // Ends any running about, and drops the picks.
  pub fn calm_down() {
    @player.skip()
    @choice = :nobody
    @disturbed = none
  }

  pub fn exchange() {
    pair = @choice.pair() else return
    calm_down()
    @player.show(@round.seating, @round.seating.exchange(pair))
    make(:exchange(pair))
    on.exchange()
  }

  // The first hint picks one guest, and asking again picks both.
  pub fn ask_for_hint() {
    calm_down()
    if shown.attempt.is_won() { return }

    is_first_ask = @round.hint == :unasked
    shown.ask_for_hint()
    if @round.hint is :solution(exchanges) {
      on.play()
      @choice = if is_first_ask { :one(exchanges[0].clockwise) } else { :two(exchanges[0]) }
    }

    // On a phone the answer is drawn below the bottom of the screen.
    Window.scroll_into_view("hint")
  }

  pub fn undo_exchange() {
    calm_down()
    if @can_undo { make(:undo) }
  }

  pub fn redo_exchange() {
    calm_down()
    if @can_redo { make(:redo) }
  }

  pub fn start_over() {
    calm_down()
    make(:restart)
  }
}

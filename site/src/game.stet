// The state of the party that's being played, and all that the player can do to it.
import storage
import ./bad_address
import ./kept_games
import ./playback { playback }
import ./rules/attempt { Attempt }
import ./rules/choice { Choice }
import ./rules/invitation { Invitation }
import ./rules/party { Party, Stars }
import ./rules/shared_game { code_of, game_from }
import ./sound
import ./tunes

// The shared code is that of a friend's exchanges, while they're in the address. on.leave_shared
// says that they're no longer the game on show.
pub helper game(
  invitation: Invitation,
  party: Party,
  shared: Text?,
  on.leave_shared,
  on.play,
  on.exchange,
  on.win: Stars,
) {
  live friends_game = if shared is some(code) { game_from(party.start(), code) } else { none }
  var attempt = @friends_game else kept_games.open(invitation, party.start())

  // The game that's kept at this party, when a friend's is on show or another tab has played since.
  var other_game: Attempt? = none

  live other_tabs =
    storage.watch(kept_games.key_for(invitation), on.outside_change: look_at_kept_game())

  // Whether the game is a friend's, just as they left it.
  pub var is_as_shared = @friends_game is not none

  pub var choice = Choice.nobody

  // A guest who was just picked in vain, because their gift is asleep.
  pub var disturbed: Size? = none

  // The guest under the pointer or the keyboard's focus.
  var considered: Size? = none

  live player = playback()

  pub live round = @attempt.round()
  pub live exchange_count = @attempt.made_count
  pub live scene = @player.scene
  pub live scene_share = @player.share

  // The seating that's on show, which is still the old one while the gifts are running.
  pub live seating = if @scene is some(scene) { scene.before } else { @round.seating }
  pub live is_won = @seating.is_solved()
  pub live stars = @attempt.stars(party.par)
  pub live can_undo = @attempt.can_undo()
  pub live can_redo = @attempt.can_redo()

  pub live code_to_share = if @other_game is some(other) {
    code_of(@attempt.with_cost_of(other))
  } else {
    code_of(@attempt)
  }

  pub live was_shared_with_hint = @friends_game?.was_hinted else false

  // Whether the next move would replace a kept game that has an exchange to undo or redo.
  pub live would_replace_game = @other_game is some(other) and not other.exchanges.is_empty()

  // What the picked pair would do. With one guest picked, the one being considered makes the pair.
  pub live forecast = {
    pair = match (@choice, @considered) {
      (:one(_), some(seat)) => @choice.picking(seat, @seating).pair()
      else => @choice.pair()
    }

    pair.map(it => @seating.exchange(it))
  }

  task celebrate {
    run while @is_won

    sound.play(tunes.fanfare)
  }

  // Back, Forward or a pasted address can change the shared game without leaving the party.
  task follow_address {
    restart on shared

    if shared is none and not @is_as_shared { return }
    if @friends_game is some(friends) {
      calm_down()
      @attempt = friends
      look_at_kept_game()
    } else {
      open_own_game()
    }

    @is_as_shared = @friends_game is not none
    is_refused = shared is not none and not @is_as_shared
    bad_address.note(:no_game, is_refused)
    if is_refused { on.leave_shared() }
  }

  // A browser may freeze a page that's left, and bring it back after the game has moved on.
  task follow_history {
    loop {
      await Window.wait_for(["pageshow", "popstate"])
      if @is_as_shared { look_at_kept_game() } else { open_own_game() }
    }
  }

  fn open_own_game() {
    calm_down()
    @attempt = kept_games.open(invitation, party.start())
    @other_game = none
  }

  fn look_at_kept_game() { @other_game = kept_games.open(invitation, party.start()) }

  // This is only for a move, since it takes the place of any other game at the party. From its
  // first move on, a friend's game is the player's own.
  fn keep_move() {
    // Otherwise a second tab, or a game that's shared with yourself, would make hints free.
    if not @attempt.was_hinted
        and kept_games.open_if_hinted(invitation, @attempt.start) is some(kept) {
      @attempt = @attempt.with_cost_of(kept)
    }

    kept_games.keep(invitation, @attempt)
    @other_game = none
    on.play()
    if @attempt.is_won() { on.win(@stars) }
    if not @is_as_shared { return }
    @is_as_shared = false
    on.leave_shared()
  }

  pub fn consider(seat: Size?) { @considered = seat }

  pub fn pick(seat: Size) {
    @player.skip()
    if @is_won { return }
    @considered = none
    @disturbed = if @seating.is_awake(seat) { none } else { seat }
    @choice = @choice.picking(seat, @seating)
    sound.play(if @disturbed is none { tunes.tune_for_pick(seat) } else { tunes.yawn })
  }

  pub fn reverse_choice() {
    if @choice is :two(pair) { @choice = :two(pair.reversed()) }
  }

  // Ends any running about, and drops the picks.
  pub fn calm_down() {
    @player.skip()
    @choice = :nobody
    @disturbed = none
  }

  pub fn exchange() {
    pair = @choice.pair() else return
    calm_down()
    @player.show(@round.seating, @round.seating.exchange(pair))
    @attempt.play(pair)
    keep_move()
    on.exchange()
  }

  // The first hint picks one guest, and asking again picks both.
  pub fn ask_for_hint() {
    calm_down()
    if @attempt.is_won() { return }

    is_first_ask = @round.hint == :unasked
    if is_first_ask { @attempt.ask_for_hint() }
    if @round.hint is :solution(plan) {
      kept_games.keep(invitation, kept_games.open(invitation, party.start()).with_cost_of(@attempt))
      on.play()
      @choice = if is_first_ask { :one(plan[0].clockwise) } else { :two(plan[0]) }
    }

    // On a phone the answer is drawn below the bottom of the screen.
    Window.scroll_into_view("hint")
  }

  pub fn undo_exchange() {
    calm_down()
    if not @can_undo { return }
    @attempt.undo()
    keep_move()
  }

  pub fn redo_exchange() {
    calm_down()
    if not @can_redo { return }
    @attempt.redo()
    keep_move()
  }

  pub fn start_over() {
    calm_down()
    @attempt.restart()
    keep_move()
  }

  // A game that's partway through is left alone, with its picks and its hint's words.
  pub fn open_again() {
    if @exchange_count == 0 or @attempt.is_won() { open_own_game() }
  }
}

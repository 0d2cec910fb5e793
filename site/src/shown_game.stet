// Which game is on show at a party, the player's own or a friend's, and how that stays in step with
// the address, the browser's history and the game that's kept there.
import storage
import ./bad_address
import ./kept_games { worth_keeping }
import ./rules/attempt { Attempt }
import ./rules/invitation { Invitation }
import ./rules/seating { Pair, Seating }
import ./rules/shared_game { code_of_game, game_from }

// Whose game is on show. If that isn't the one that's kept at the party, this has the one that is.
type Whose =
  | own
  // Another tab has played here since.
  | own_but_overtaken(kept: Attempt)
  // It's just as the friend left it.
  | friends(kept: Attempt)

// Each of these takes the place of any other game at the party. A hint isn't one.
pub type Move = exchange(Pair) | undo | redo | restart

// What there is to say about a friend's game.
pub data Greeting { was_hinted: Bool, would_replace_game: Bool }

// `shared` is the code of the exchanges in the address, and on.leave_shared says that they aren't
// the game on show. on.open says that a game has taken the place of the one that was.
pub helper shown_game(
  invitation: Invitation,
  start: Seating,
  shared: Text?,
  on.open,
  on.leave_shared,
) {
  live in_address = if shared is some(code) { game_from(start, code) } else { none }
  pub var attempt = @in_address else kept_game()

  // If it's a friend's, follow_address says so before anything is drawn.
  var whose = Whose.own

  live other_tabs =
    storage.watch(kept_games.key_for(invitation), on.outside_change: look_at_kept_game())

  pub live greeting = if @whose is :friends(kept) {
    Greeting {
      was_hinted: @in_address?.was_hinted else false,
      would_replace_game: not kept.exchanges.is_empty(),
    }
  } else {
    none
  }

  // A game is sent with the cost that it would take on at its next move.
  pub live code_to_share = match @whose {
    :own => code_of_game(@attempt)
    :own_but_overtaken(kept) | :friends(kept) => code_of_game(@attempt.with_cost_of(kept))
  }

  // Back, Forward or a pasted address can change the shared game without leaving the party.
  task follow_address {
    restart on shared

    if shared is none and @whose is not :friends(_) { return }
    if @in_address is some(game) { open(game, :friends(kept_game())) } else { open_own() }
    bad_address.note(:no_game, shared is not none and @in_address is none)
  }

  // The exchanges were refused, or the player has played on from them.
  task leave_shared {
    run while shared is not none and @whose is not :friends(_)

    on.leave_shared()
  }

  // A browser may freeze a page that's left, and bring it back after the game has moved on.
  task follow_history {
    loop {
      await Window.wait_for(["pageshow", "popstate"])
      if @whose is :friends(_) { look_at_kept_game() } else { open_own() }
    }
  }

  fn kept_game() -> Attempt { kept_games.open(invitation, start) }

  fn open(take attempt: Attempt, take whose: Whose) {
    @attempt = attempt
    @whose = whose
    on.open()
  }

  fn open_own() { open(kept_game(), :own) }

  fn look_at_kept_game() {
    kept = kept_game()
    @whose = if @whose is :friends(_) { :friends(kept) } else { :own_but_overtaken(kept) }
  }

  // A game that's partway through is left alone, with its picks and its hint's words.
  pub fn open_again() {
    if @attempt.made_count == 0 or @attempt.is_won() { open_own() }
  }

  // From its first move on, any game is the player's own.
  pub fn make(move: Move) {
    match move {
      :exchange(pair) => @attempt.play(pair)
      :undo => @attempt.undo()
      :redo => @attempt.redo()
      :restart => @attempt.restart()
    }

    take_on_kept_cost()
    kept_games.keep(invitation, worth_keeping(@attempt))
    @whose = :own
  }

  // Otherwise a second tab, or a game that's shared with yourself, would make hints free.
  fn take_on_kept_cost() {
    if @attempt.was_hinted { return }
    kept = kept_games.open_if_hinted(invitation, start) else return
    @attempt = @attempt.with_cost_of(kept)
  }

  // The game on show may not be the one that's kept, so only the cost is passed on.
  pub fn ask_for_hint() {
    if @attempt.round().hint == :unasked { @attempt.ask_for_hint() }
    if @attempt.round().hint is :solution(_) {
      kept_games.keep(invitation, worth_keeping(kept_game().with_cost_of(@attempt)))
    }
  }
}

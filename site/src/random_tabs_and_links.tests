// Plays one party at random in two tabs and from friends' links, beside a plain model of which game
// each tab shows and which is kept.
import random { Rng }
import test_tabs { BrowserTab }
import ./test_helpers/party_steps {
  choose_party, exchange_by_keys, exchanges_made, stars_shown, start_exchange_by_keys, take_hint,
}
import ./test_helpers/tab_steps { copied_address, notices, open_quietly }
import ./test_helpers/words

with test_tabs

type Step =
  | exchange
  | undo
  | redo
  | restart
  | hint
  | win
  | own_link
  | friends_link
  | pass_on
  | reload
  | back

// At party 4, Ada then Bo never wins or leads to a dead end, so counting the exchanges is enough.
data Game { made: Int = 0, undone: Int = 0, was_hinted: Bool = false }

// The friend's game is the one that's in the address, if any.
data Visitor { tab: BrowserTab, shown: Game = Game {}, friends_game: Game? = none }

fn Visitor.arrive(edit self, kept: Game) { @shown = @friends_game else kept }

fn Visitor.hides(self, kept: Game) -> Bool {
  @friends_game is not none and kept.made + kept.undone > 0
}

// Only a move changes which exchanges are kept.
fn Visitor.move_to(edit self, edit kept: Game, made: Int, undone: Int) {
  @shown = Game { made, undone, was_hinted: @shown.was_hinted or kept.was_hinted }
  @friends_game = none
  kept = @shown
}

fn Visitor.restart(edit self, edit kept: Game) {
  if @shown.made == 0 { return }
  @tab.click("Restart")
  @move_to(edit kept, 0, 0)
}

fn Visitor.take_step(edit self, edit kept: Game, edit rng: Rng, turn: Int) {
  (made, undone) = (@shown.made, @shown.undone)
  match rng.choice(Step.all) else panic("no steps") {
    :exchange => {
      exchange_by_keys(@tab, :ada, :bo)
      @move_to(edit kept, made + 1, 0)
    }
    :undo => {
      @tab.press("ctrl+z")
      if made > 0 { @move_to(edit kept, made - 1, undone + 1) }
    }
    :redo => {
      @tab.press("ctrl+shift+z")
      if undone > 0 { @move_to(edit kept, made + 1, undone - 1) }
    }
    :restart => @restart(edit kept)
    :hint => {
      take_hint(@tab)
      @shown.was_hinted = true
      kept.was_hinted = true
    }
    :win => {
      @restart(edit kept)
      start_exchange_by_keys(@tab, :ada, :cleo)
      exchange_by_keys(@tab, :cleo, :dev)
      stars = if @shown.was_hinted or kept.was_hinted { 2 } else { 3 }
      expect stars_shown(@tab, ".coach") == "{stars} of 3 stars"
      @tab.click("Restart")
      @shown = Game {}
      kept = Game {}
    }
    :own_link => {
      if @hides(kept) { @tab.click(words.offer) } else { @tab.visit("/?party=4&turn={turn}") }
      @friends_game = none
      @arrive(kept)
    }
    :friends_link => {
      @tab.visit("/?party=shared-4&turn={turn}#ab-ab")
      @friends_game = Game { made: 2 }
      @arrive(kept)
    }
    :pass_on => if made > 0 {
      @tab.click(words.share_game)
      @tab.visit(copied_address(@tab).replace("#", "&turn={turn}#"))
      @friends_game = Game { made, was_hinted: @shown.was_hinted or kept.was_hinted }
      @arrive(kept)
    }
    :reload => {
      @tab.reload()
      @arrive(kept)
    }
    :back => {
      choose_party(@tab, 5)
      @tab.back()
      @arrive(kept)
    }
  }
}

fn expect_game(tab: BrowserTab, game: Game) {
  expect exchanges_made(tab) == game.made and tab.is_enabled("Redo") == (game.undone > 0)
}

fn Visitor.expect_shown(self, kept: Game) {
  expect_game(@tab, @shown)
  var said = List<Text>()
  if @friends_game is some(game) {
    said.push(words.welcome)
    if game.was_hinted { said.push(words.cost) }
  }

  if @hides(kept) { said.push(words.warning) }
  expect notices(@tab) == said and @tab.is_visible(words.offer) == @hides(kept)
}

test "only a move changes the kept exchanges, no link hides them, and no hint is ever free" {
  set_time_limit(240s)
  var rng = random.new(each(0..6))
  var visitors = List.filled_by(2, _ => Visitor { tab: open_quietly("/?party=4") })
  var kept = Game {}
  onlooker = open_quietly("/?party=4")
  for turn in 0..50 {
    visitors[rng.below(2)].take_step(edit kept, edit rng, turn)
    for visitor in visitors { visitor.expect_shown(kept) }
    onlooker.reload()
    expect_game(onlooker, kept)
  }
}

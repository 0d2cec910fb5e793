// A game that's sent to a friend, and how its exchanges are written in an address, as in ad-ba.
// README.md gives the form, and people have shared it, so it mustn't change.
import ./attempt { Attempt, seating_after }
import ./gifts { Gift }
import ./invitation { Invitation }
import ./seating { Pair, Seating, no_gift_is_in_two_seats }
import ./transcript { Transcript, resume }

// This goes before the party's code in a shared game's address.
pub const shared_prefix = "shared-"

// This goes before the exchanges of a game that has a hint's cost. At the end, it would be the
// first thing to go from an address that's cut short.
const hint_prefix = "hinted-"

// So no address that names a party by itself is taken for a shared game's.
pub proof fn prefix_is_unused(code: Str) {
  claim if code.starts_with(shared_prefix) { Invitation.from_code(code) is none }
}

// Whether the code is one or more exchanges, each as two small letters, with dashes between them.
spec fn spells(code: Str, exchanges: [Pair]) -> Bool {
  code.size == 3 * exchanges.size - 1 and every at, pair in exchanges {
    pair.clockwise < 26
      and pair.counterclockwise < 26
      and code[3 * at] == 'a' + pair.clockwise
      and code[3 * at + 1] == 'a' + pair.counterclockwise
      and (at == 0 or code[3 * at - 1] == '-')
  }
}

spec fn spells_game(code: Str, exchanges: [Pair], was_hinted: Bool) -> Bool {
  if was_hinted {
    code.strip_prefix("hinted-") is some(rest) and spells(rest, exchanges)
  } else {
    spells(code, exchanges)
  }
}

// The guests go round in the order of the alphabet.
fn initial_at(seat: Size) -> u8 { 'a' + u8(seat) }

fn seat_of(initial: u8) -> Size? {
  if initial is 'a'..='z' { Int(initial) - 'a' } else { none }
}

fn spell(exchanges: [Pair]) -> Text {
  proved require every pair in exchanges { pair.clockwise < 10 and pair.counterclockwise < 10 }
  claim exchanges.is_empty() or spells(result, exchanges)

  var code = ""
  for at, pair in exchanges {
    if at > 0 { code.push('-') }
    code.push(initial_at(pair.clockwise))
    code.push(initial_at(pair.counterclockwise))
  }

  code
}

// Each exchange takes three bytes, with the dash that follows all but the last.
fn pair_at(code: Str, at: Size) -> Pair? {
  if at > 0 and code[3 * at - 1] != '-' { return none }
  Pair { clockwise: try seat_of(code[3 * at]), counterclockwise: try seat_of(code[3 * at + 1]) }
}

fn exchanges_in(code: Str) -> List<Pair>? {
  claim if result is some(exchanges) { spells(code, exchanges) }
  claim every exchanges: List<Pair> {
    if spells(code, exchanges) { result == exchanges }
  }

  if code.size % 3 != 2 { return none }
  var exchanges = List<Pair>()
  for at in 0..(code.size + 1) / 3 { exchanges.push(try pair_at(code, at)) }
  exchanges
}

// None if there's nothing for a friend to finish. Exchanges that were undone are left out.
pub fn code_of_game(attempt: Attempt) -> Text? {
  claim (result is not none) == (attempt.can_undo() and not attempt.round().seating.is_solved())
  claim if result is some(code) {
    spells_game(code, attempt.exchanges[..attempt.made_count], attempt.was_hinted)
  }

  if attempt.made_count == 0 or attempt.is_won() { return none }
  made = attempt.exchanges[..attempt.made_count]
  proof letters_suffice(attempt.start, made)
  if attempt.was_hinted { "{hint_prefix}{spell(made)}" } else { spell(made) }
}

// None if the exchanges are malformed, break the rules or win the party.
pub fn game_from(start: Seating, code: Str) -> Attempt? {
  claim (result is not none) == any exchanges: List<Pair> {
    (spells_game(code, exchanges, false) or spells_game(code, exchanges, true))
      and seating_after(start, exchanges) is some(seating)
      and not seating.is_solved()
  }

  // The seating is what all the code's exchanges give from the start.
  claim if result is some(game) {
    game.start == start
      and spells_game(code, game.exchanges, game.was_hinted)
      and game.made_count == game.exchanges.size
      and seating_after(start, game.exchanges) == game.round().seating
  }

  // An address can't win a party for anyone, and costs them a star just if it says so.
  claim if result is some(game) {
    not game.is_won() and game.was_hinted == code.starts_with("hinted-")
  }

  was_hinted = code.starts_with(hint_prefix)
  exchanges = try exchanges_in(code.strip_prefix(hint_prefix) else code)
  resume(start, Transcript { exchanges, made_count: exchanges.size, was_hinted })
}

// A friend is never refused a game that was shared, and sees what its sender saw. It's sent with
// the cost of any hint in the game that's kept at its party, which may be some other game.
pub proof fn arrives_as_sent(sent: Attempt, kept: Attempt) {
  claim if code_of_game(sent.with_cost_of(kept)) is some(code) {
    game_from(sent.start, code) is some(game)
      and game.round().seating == sent.round().seating
      and game.exchanges == sent.exchanges[..sent.made_count]
      and game.made_count == sent.made_count
      and game.was_hinted == (sent.was_hinted or kept.was_hinted)
  }
}

// Only a guest who's there can exchange, and there are only ten gifts for guests to wish for.
proof fn letters_suffice(start: Seating, exchanges: [Pair]) {
  require seating_after(start, exchanges) is not none
  claim every pair in exchanges { pair.clockwise < 10 and pair.counterclockwise < 10 }

  if exchanges.is_empty() { return }
  earlier = exchanges[..exchanges.size - 1]
  letters_suffice(start, earlier)
  before = seating_after(start, earlier) else return
  prove every a in 0..before.gifts.size {
    every b in 0..a { before.gifts[a] != before.gifts[b] }
  } by {
    no_gift_is_in_two_seats(before, a, b)
  }

  pigeonhole(before.gifts, gift => gift, Gift.all)
}

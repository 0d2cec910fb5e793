// A game that's sent to a friend, and how its exchanges are written in an address, as in ad-ba.
// README.md gives the form, and people have shared it, so it mustn't change.
import ./attempt { Attempt }
import ./seating { Pair, Seating }
import ./transcript { Transcript, resume }

// The guests go round in the order of the alphabet.
fn initial_at(seat: Size) -> u8 { 'a' + u8(seat) }

fn seat_of(initial: u8) -> Size? {
  if initial is 'a'..='z' { Int(initial) - 'a' } else { none }
}

fn spell(exchanges: [Pair]) -> Text {
  var code = ""
  for at, pair in exchanges {
    if at > 0 { code.push('-') }
    code.push(initial_at(pair.clockwise))
    code.push(initial_at(pair.counterclockwise))
  }

  code
}

// Each exchange takes three bytes, with the dash that follows all but the last.
fn pair_at(code: Str, at: Size) -> Pair? {
  if at > 0 and code[3 * at - 1] != '-' { return none }
  Pair { clockwise: try seat_of(code[3 * at]), counterclockwise: try seat_of(code[3 * at + 1]) }
}

fn exchanges_in(code: Str) -> List<Pair>? {
  if code.size % 3 != 2 { return none }
  var exchanges = List<Pair>()
  for at in 0..(code.size + 1) / 3 { exchanges.push(try pair_at(code, at)) }
  exchanges
}

// None if there's nothing for a friend to finish. Exchanges that were undone are left out.
pub fn code_of(attempt: Attempt) -> Text? {
  if attempt.made_count == 0 or attempt.is_won() { return none }
  spell(attempt.exchanges[..attempt.made_count])
}

// None if the exchanges are malformed, break the rules or win the party.
pub fn game_from(start: Seating, code: Str) -> Attempt? {
  exchanges = try exchanges_in(code)
  resume(start, Transcript { exchanges, made_count: exchanges.size, was_hinted: false })
}

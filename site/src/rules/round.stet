// One point in a game: where the gifts are, and any hint.
import ./seating { Pair, Seating }
import ./solver { is_dead_end, is_shortest_solution, solve }

pub type Hint = unasked | solution(exchanges: List<Pair>) | none_found

pub type Round { pub readonly seating: Seating, pub readonly hint: Hint = :unasked }
  // A hint is always for the seating that it's kept with, so it can't go stale.
  claim if @hint is :solution(exchanges) {
    exchanges.size > 0 and is_shortest_solution(@seating, exchanges)
  }
  // The player is never told to give up on a seating that can be solved.
  claim if @hint == :none_found { is_dead_end(@seating) }

pub fn Round.new(seating: Seating) -> Round {
  claim result.seating == seating and result.hint == :unasked

  Round { seating }
}

pub fn Round.after(self, pair: Pair) -> Round {
  require @seating.allows(pair)
  claim result.seating == @seating.exchange(pair).after and result.hint == :unasked

  Round { seating: @seating.exchange(pair).after }
}

pub fn Round.ask_for_hint(edit self) {
  require not @seating.is_solved()
  claim @seating == old @seating
  claim @hint != :unasked

  @hint = match solve(@seating) {
    some(exchanges) => :solution(exchanges)
    none => :none_found
  }
}

test "a hint is dropped as soon as the gifts move" {
  seating = Seating.of([:robot, :kitten], [:kitten, :robot], :nobody) else panic("no seating")
  pair = Pair { clockwise: 0, counterclockwise: 1 }
  var round = Round(seating)
  round.ask_for_hint()
  expect round.hint == :solution([pair])
  round = round.after(pair)
  expect round.hint == :unasked and round.seating.is_solved()
}

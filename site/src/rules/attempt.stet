// One game at a party: its exchanges, including those that Redo would bring back, and whether a
// hint has cost it a star.
import ./party { Stars, stars_for }
import ./round { Round }
import ./seating { Pair, Seating }

// The seating that these exchanges give, or none if one breaks the rules or comes after a win.
pub spec fn seating_after(start: Seating, exchanges: [Pair]) -> Seating? {
  pair = exchanges.last() else return start
  before = try seating_after(start, exchanges[..exchanges.size - 1])
  if before.allows(pair) and not before.is_solved() { before.exchange(pair).after } else { none }
}

pub type Attempt {
  pub readonly start: Seating,
  pub readonly exchanges: List<Pair> = [],
  // The exchanges after this many have been undone.
  pub readonly made_count: Size = 0,
  pub readonly was_hinted: Bool = false,
  // The round at the start, and after each exchange.
  rounds: List<Round>,
}
  claim @made_count <= @exchanges.size and @rounds.size == @exchanges.size + 1
  // Wherever Undo and Redo go, the seating is what the exchanges give from the start.
  claim every count in 0..@rounds.size {
    seating_after(@start, @exchanges[..count]) == @rounds[count].seating
  }
  // No solution is ever on show for free.
  claim @was_hinted or every round in @rounds { round.hint is not :solution(_) }

pub fn Attempt.new(take start: Seating) -> Attempt {
  claim result.start == start and result.exchanges.is_empty() and not result.was_hinted

  Attempt { start, rounds: [Round(start)] }
}

pub fn Attempt.round(self) -> read Round {
  claim seating_after(@start, @exchanges[..@made_count]) == result.seating

  @rounds[@made_count]
}

pub fn Attempt.is_won(self) -> Bool { @round().seating.is_solved() }

pub fn Attempt.can_undo(self) -> Bool {
  // Undo and Restart are offered whenever there's an exchange to take back.
  claim result == not @exchanges[..@made_count].is_empty()

  @made_count > 0
}

pub fn Attempt.can_redo(self) -> Bool { @made_count < @exchanges.size }

pub fn Attempt.stars(self, par: Int) -> Stars {
  claim (result == 3) == (@made_count <= par and not @was_hinted)

  stars_for(@made_count, par, @was_hinted)
}

pub fn Attempt.play(edit self, pair: Pair) {
  require @round().seating.allows(pair) and not @is_won()
  claim @exchanges == (old @exchanges)[..old @made_count] + [pair] and not @can_redo()
  claim @start == old @start and @was_hinted == old @was_hinted

  next = @round().after(pair)
  @exchanges.truncate(@made_count)
  @exchanges.push(pair)
  @made_count += 1
  @rounds.truncate(@made_count)
  @rounds.push(next)
}

pub fn Attempt.undo(edit self) {
  claim identical(self, Attempt { ..old self, made_count: @made_count })
  claim @made_count == max(old @made_count - 1, 0)

  if @can_undo() { @made_count -= 1 }
}

pub fn Attempt.redo(edit self) {
  claim identical(self, Attempt { ..old self, made_count: @made_count })
  claim @made_count == min(old @made_count + 1, @exchanges.size)

  if @can_redo() { @made_count += 1 }
}

pub fn Attempt.restart(edit self) {
  claim @start == old @start and @exchanges.is_empty()

  // This is the only way for a hint's cost to end.
  claim @was_hinted == (old @was_hinted and not old @is_won())

  if @is_won() { @was_hinted = false }
  @exchanges.clear()
  @made_count = 0
  @rounds = [Round(@start)]
}

// For a hint that was given on an earlier visit.
pub fn Attempt.charge_for_hint(edit self) {
  claim identical(self, Attempt { ..old self, was_hinted: true })

  @was_hinted = true
}

// A hint's cost crosses from one game to another only by this, and nothing else crosses with it.
pub fn Attempt.with_cost_of(take self, other: Attempt) -> Attempt {
  claim identical(result, Attempt { ..self, was_hinted: @was_hinted or other.was_hinted })

  Attempt { ..self, was_hinted: @was_hinted or other.was_hinted }
}

pub fn Attempt.ask_for_hint(edit self) {
  require not @is_won()
  claim @start == old @start and @exchanges == old @exchanges and @made_count == old @made_count
  claim @round().hint != :unasked

  // A hint that finds nothing is free.
  claim @was_hinted == (old @was_hinted or @round().hint is :solution(_))

  @rounds[@made_count].ask_for_hint()
  if @rounds[@made_count].hint is :solution(_) { @was_hinted = true }
}

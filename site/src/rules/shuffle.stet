// Rearranges a plan's awake gifts, for the par that its host asks for.
import random { Rng }
import ./gifts { Gift }
import ./hosted { has_too_many_awake }
import ./plan { Plan }
import ./seating { Pair, Seating }
import ./solver {
  allowed_pairs, digits, digits_settle_gifts, digits_settle_seating, fingerprint, is_same_party,
  is_solution, takes_at_least,
}

part proofs/shuffle

pub type ShufflePar = Int where 1 <= it <= 4

// The same party, with the sleepers where they were and the other gifts anywhere.
spec fn is_arrangement(start: Seating, seating: Seating) -> Bool {
  is_same_party(start, seating) and every seat in 0..start.gifts.size {
    if start.asleep[seat] { seating.gifts[seat] == start.gifts[seat] }
  }
}

spec fn has_par(seating: Seating, par: Int) -> Bool {
  takes_at_least(seating, par) and not takes_at_least(seating, par + 1)
}

spec fn would_do(start: Seating, seating: Seating, par: Int) -> Bool {
  is_arrangement(start, seating) and has_par(seating, par) and every seat in 0..start.gifts.size {
    start.asleep[seat] or seating.gifts[seat] != start.wishes[seat]
  }
}

// Gives the plan as it is only if no other arrangement would do.
pub fn shuffled(plan: Plan, par: ShufflePar, edit rng: Rng) -> Plan? {
  require not has_too_many_awake(plan.seating)
  claim if result is some(after) {
    after.chapter == plan.chapter and would_do(plan.seating, after.seating, par)
  }

  claim if result is none {
    every seating: Seating { not would_do(plan.seating, seating, par) }
  }

  fitting = arrangements_with_par(plan.seating, par).filter(it => has_none_home(plan.seating, it))
  prove every it: Seating { fitting.has(it) == would_do(plan.seating, it, par) }
  others = fitting.filter(it => it != plan.seating)
  chosen = try rng.choice(if others.is_empty() { fitting } else { others })
  prove would_do(plan.seating, chosen, par)
  after = Plan.copy_of(chosen, plan.chapter)
  prove after.seating == chosen
  after
}

fn has_none_home(start: Seating, arranged: Seating) -> Bool {
  for seat in 0..start.seat_count() {
    if start.is_awake(seat) and arranged.is_happy(seat) { return false }
  }

  true
}

// A search from each arrangement would take minutes, so this works back from the finish, and finds
// the par of all of them at once.
fn arrangements_with_par(start: Seating, par: ShufflePar) -> List<Seating> {
  claim every it: Seating {
    result.has(it) == (is_arrangement(start, it) and has_par(it, par))
  }

  all = arrangements(start)
  var winnable = Set.of([fingerprint(start.wishes)])
  var newest = List<Seating>()
  proof starts_with_the_win(start, winnable)
  for done in 0..par {
    // The set has all that can be won in `done` exchanges, and the newest are those that take that
    // many.
    invariant holds_wins_within(start, winnable, done)

    // Before the first turn, none are new.
    invariant done == 0 or holds_just_par(start, newest, done)

    newest = one_exchange_further(all, winnable)
    proof finds_next_par(start, all, winnable, done, newest)
    spec before = winnable
    add_fingerprints(edit winnable, newest)
    proof takes_in_next_par(start, before, done, newest, winnable)
  }

  newest
}

fn one_exchange_further(all: [Seating], winnable: Set<Int>) -> List<Seating> {
  claim every it: Seating {
    result.has(it)
      == (all.has(it) and not winnable.has(digits(it.gifts)) and can_reach(it, winnable))
  }

  var found = List<Seating>()
  for seating in all {
    if not winnable.has(fingerprint(seating.gifts)) and leads_into(seating, winnable) {
      found.push(copy seating)
    }
  }

  found
}

fn add_fingerprints(edit fingerprints: Set<Int>, seatings: [Seating]) {
  claim is_joined(old fingerprints, seatings, fingerprints)

  for it in seatings { _ = fingerprints.add(fingerprint(it.gifts)) }
}

fn leads_into(seating: Seating, fingerprints: Set<Int>) -> Bool {
  claim result == can_reach(seating, fingerprints)

  pairs = allowed_pairs(seating)
  for at, pair in pairs {
    invariant every tried in pairs[..at] { not lands_in(seating, tried, fingerprints) }

    if fingerprints.has(fingerprint(seating.exchange(pair).after.gifts)) { return true }
  }

  false
}

fn arrangements(start: Seating) -> List<Seating> {
  claim every it: Seating { result.has(it) == is_arrangement(start, it) }

  var found = List<Seating>()
  all = orders(start.gifts, start.asleep, 0)
  for at, gifts in all {
    invariant every it: Seating {
      found.has(it) == (is_same_party(start, it) and all[..at].has(it.gifts))
    }

    found.push(start.settled(copy gifts))
  }

  found
}

// Every way to hand out the gifts that are awake, leaving alone the seats before `from`.
fn orders(gifts: [Gift], asleep: [Bool], from: Size) -> List<List<Gift>> {
  proved require asleep.size == gifts.size and gifts.all_distinct(gift => gift)
  claim every order: List<Gift> {
    result.has(order) == is_reordering(gifts, order, asleep, from)
  }

  if from >= gifts.size { return [copy gifts] }
  if asleep[from] { return orders(gifts, asleep, from + 1) }

  var found = List<List<Gift>>()
  for other in from..gifts.size {
    invariant every order: List<Gift> {
      found.has(order)
        == (is_reordering(gifts, order, asleep, from) and gifts[from..other].has(order[from]))
    }

    if asleep[other] { continue }
    var swapped: List<Gift> = copy gifts
    swapped.swap(from, other)
    found.append(orders(swapped, asleep, from + 1))
  }

  found
}

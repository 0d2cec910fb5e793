// Why working back from the finish finds just the arrangements that have each par.
part of shuffle

// How many exchanges the search has worked back so far.
type Count = Int where 0 <= it < 4

spec fn is_reordering(gifts: [Gift], order: [Gift], asleep: [Bool], from: Int) -> Bool {
  order.size == gifts.size and is_permutation(order, gifts) and every seat in 0..gifts.size {
    if seat < from or asleep.get(seat) == true { order[seat] == gifts[seat] }
  }
}

spec fn lands_in(seating: Seating, pair: Pair, fingerprints: Set<Int>) -> Bool {
  seating.allows(pair) and fingerprints.has(digits(seating.exchange(pair).after.gifts))
}

spec fn can_reach(seating: Seating, fingerprints: Set<Int>) -> Bool {
  any pair: Pair { lands_in(seating, pair, fingerprints) }
}

spec fn holds_wins_within(start: Seating, fingerprints: Set<Int>, count: Int) -> Bool {
  every it: Seating {
    if is_arrangement(start, it) {
      fingerprints.has(digits(it.gifts)) == not takes_at_least(it, count + 1)
    }
  }
}

spec fn holds_just_par(start: Seating, seatings: [Seating], par: Int) -> Bool {
  every it: Seating {
    seatings.has(it) == (is_arrangement(start, it) and has_par(it, par))
  }
}

// Whether `after` is `before` with these seatings' fingerprints added.
spec fn is_joined(before: Set<Int>, seatings: [Seating], after: Set<Int>) -> Bool {
  (every number in before { after.has(number) })
    and (every it in seatings { after.has(digits(it.gifts)) })
    and every number in after {
      before.has(number) or any it in seatings { digits(it.gifts) == number }
    }
}

proof fn one_exchange_sooner(seating: Seating, pair: Pair, count: ShufflePar) {
  require seating.allows(pair) and takes_at_least(seating, count + 1)
  claim takes_at_least(seating.exchange(pair).after, count)

  after = seating.exchange(pair).after
  prove every exchanges: List<Pair> {
    if exchanges.size < count { not is_solution(after, exchanges) }
  } by {
    longer = [pair] + exchanges
    prove not is_solution(seating, longer)
  }
}

proof fn starts_with_the_win(start: Seating, fingerprints: Set<Int>) {
  require fingerprints.has(digits(start.wishes))
  require every number in fingerprints { number == digits(start.wishes) }
  claim holds_wins_within(start, fingerprints, 0)

  prove every it: Seating {
    if is_arrangement(start, it) {
      fingerprints.has(digits(it.gifts)) == not takes_at_least(it, 1)
    }
  } by {
    if digits(it.gifts) == digits(start.wishes) { digits_settle_gifts(it.gifts, start.wishes) }
    prove is_solution(it, []) == (it.gifts == it.wishes)
  }
}

// A seating that isn't won takes one exchange more than the best one that it leads to.
proof fn takes_one_more(start: Seating, fingerprints: Set<Int>, count: Count, seating: Seating) {
  require holds_wins_within(start, fingerprints, count) and is_arrangement(start, seating)
  require takes_at_least(seating, count + 1)
  claim can_reach(seating, fingerprints) == not takes_at_least(seating, count + 2)

  prove every exchanges: List<Pair> {
    if is_solution(seating, exchanges) and exchanges.size == count + 1 {
      can_reach(seating, fingerprints)
    }
  } by {
    after = seating.exchange(exchanges[0]).after
    prove is_arrangement(start, after) and is_solution(after, exchanges[1..])
  }

  prove every pair: Pair {
    if seating.allows(pair) and takes_at_least(seating, count + 2) {
      not fingerprints.has(digits(seating.exchange(pair).after.gifts))
    }
  } by {
    after = seating.exchange(pair).after
    prove is_arrangement(start, after)
    one_exchange_sooner(seating, pair, count + 1)
  }
}

proof fn finds_next_par(
  start: Seating,
  all: [Seating],
  fingerprints: Set<Int>,
  count: Count,
  found: [Seating],
) {
  require holds_wins_within(start, fingerprints, count)
  require every it: Seating { all.has(it) == is_arrangement(start, it) }
  require every it: Seating {
    found.has(it)
      == (all.has(it) and not fingerprints.has(digits(it.gifts)) and can_reach(it, fingerprints))
  }

  claim holds_just_par(start, found, count + 1)

  prove every it: Seating {
    found.has(it) == (is_arrangement(start, it) and has_par(it, count + 1))
  } by {
    if is_arrangement(start, it) and takes_at_least(it, count + 1) {
      takes_one_more(start, fingerprints, count, it)
    }
  }
}

proof fn takes_in_next_par(
  start: Seating,
  before: Set<Int>,
  count: Count,
  found: [Seating],
  after: Set<Int>,
) {
  require holds_wins_within(start, before, count) and holds_just_par(start, found, count + 1)
  require is_joined(before, found, after)
  claim holds_wins_within(start, after, count + 1)

  prove every it: Seating {
    if is_arrangement(start, it) {
      after.has(digits(it.gifts)) == not takes_at_least(it, count + 2)
    }
  } by {
    if found.first_where(other => digits(other.gifts) == digits(it.gifts)) is some(twin) {
      digits_settle_seating(twin, it)
    }
  }
}

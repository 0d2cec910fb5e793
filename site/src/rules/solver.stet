// Finds the shortest way to make every guest happy.
import ./gifts { Gift }
import ./seating { Pair, Seating }

part proofs/solver

// Whether each of the exchanges is allowed in its turn, and the last leaves everyone happy.
pub spec fn is_solution(seating: Seating, exchanges: [Pair]) -> Bool {
  if exchanges.is_empty() { return seating.gifts == seating.wishes }
  seating.allows(exchanges[0]) and is_solution(seating.exchange(exchanges[0]).after, exchanges[1..])
}

pub spec fn is_dead_end(seating: Seating) -> Bool {
  every exchanges: List<Pair> { not is_solution(seating, exchanges) }
}

pub spec fn takes_at_least(seating: Seating, exchange_count: Int) -> Bool {
  every exchanges: List<Pair> {
    not is_solution(seating, exchanges) or exchanges.size >= exchange_count
  }
}

pub spec fn is_shortest_solution(seating: Seating, exchanges: [Pair]) -> Bool {
  is_solution(seating, exchanges) and takes_at_least(seating, exchanges.size)
}

pub fn solves(seating: Seating, exchanges: [Pair]) -> Bool {
  claim result == is_solution(seating, exchanges)

  pair = exchanges.first() else return seating.is_solved()
  seating.allows(pair) and solves(seating.exchange(pair).after, exchanges[1..])
}

pub fn allowed_pairs(seating: Seating) -> List<Pair> {
  claim every pair: Pair { result.has(pair) == seating.allows(pair) }

  var pairs = List<Pair>()
  for clockwise in 0..seating.seat_count() {
    for counterclockwise in 0..seating.seat_count() {
      pair = Pair { clockwise, counterclockwise }
      if seating.allows(pair) { pairs.push(pair) }
    }
  }

  pairs
}

// Every solution is played through before anyone is given it.
pub fn solve(seating: Seating) -> List<Pair>? {
  claim if result is some(exchanges) { is_shortest_solution(seating, exchanges) }
  claim (result is none) == is_dead_end(seating)

  exchanges = try search(seating)
  if solves(seating, exchanges) { exchanges } else { none }
}

// A seating that the search has reached, and the exchanges that got there.
data Lead { seating: Seating, exchanges: List<Pair> }

// Tries every exchange, then every two and so on, until it runs out of new seatings.
fn search(start: Seating) -> List<Pair>? {
  claim if result is some(exchanges) { is_shortest_solution(start, exchanges) }
  claim if result is none { is_dead_end(start) }

  if start.is_solved() { return [] }

  var seen = Set.of([fingerprint(start.gifts)])
  var waiting = Deque<Lead>()
  waiting.push_back(Lead { seating: start, exchanges: [] })

  // For the proof: every lead so far, in order, and how many of those have been explored.
  spec var leads = waiting.items()
  spec var done = 0
  while waiting.pop_front() is some(lead) {
    invariant 0 <= done <= leads.size and waiting.items() == leads[done..]
    invariant is_on_track(start, leads, done)
    invariant every number in seen { has_fingerprint(leads, number) }

    prove done < leads.size and lead == leads[done]

    // Any solution has more exchanges than this lead, so one with just one more is a shortest.
    proof nothing_is_missed(start, leads, done)
    pairs = allowed_pairs(lead.seating)
    for at, pair in pairs {
      invariant done < leads.size and lead == leads[done] and waiting.items() == leads[done + 1..]
      invariant is_on_track(start, leads, done)
      invariant every number in seen { has_fingerprint(leads, number) }
      invariant every tried in pairs[..at] { is_followed(leads, lead, tried) }

      after = lead.seating.exchange(pair).after
      proof one_more_exchange(start, lead.exchanges, lead.seating, pair)
      if after.is_solved() { return lead.exchanges + [pair] }
      if seen.add(fingerprint(after.gifts)) {
        next = Lead { seating: after, exchanges: lead.exchanges + [pair] }
        proof new_lead(start, leads, done, next)
        spec leads = leads + [next]
        waiting.push_back(next)
      } else {
        proof seen_before(start, leads, done, after)
      }
    }

    spec done += 1
  }

  // Every lead has been explored, so no solution is left to find.
  proof nothing_is_missed(start, leads, done)
  none
}

// A number with a digit for each seat's gift. Within one party, that also settles who's asleep.
pub fn fingerprint(gifts: [Gift]) -> Int {
  claim result == digits(gifts)

  var number = 0
  for gift in gifts { number = number * Gift.all.size + Int(gift) }
  number
}

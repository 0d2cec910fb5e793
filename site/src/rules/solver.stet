// Finds the shortest way to make every guest happy.
import ./gifts { Gift }
import ./seating { Pair, Seating }

part proofs/solver

// Whether every exchange in the plan is allowed in its turn, and the last leaves everyone happy.
pub spec fn is_solution(seating: Seating, plan: [Pair]) -> Bool {
  if plan.is_empty() { return seating.gifts == seating.wishes }
  seating.allows(plan[0]) and is_solution(seating.exchange(plan[0]).after, plan[1..])
}

pub spec fn is_dead_end(seating: Seating) -> Bool {
  every plan: List<Pair> { not is_solution(seating, plan) }
}

pub spec fn takes_at_least(seating: Seating, exchange_count: Int) -> Bool {
  every plan: List<Pair> {
    not is_solution(seating, plan) or plan.size >= exchange_count
  }
}

pub spec fn is_shortest_solution(seating: Seating, plan: [Pair]) -> Bool {
  is_solution(seating, plan) and takes_at_least(seating, plan.size)
}

pub fn solves(seating: Seating, plan: [Pair]) -> Bool {
  claim result == is_solution(seating, plan)

  pair = plan.first() else return seating.is_solved()
  seating.allows(pair) and solves(seating.exchange(pair).after, plan[1..])
}

pub fn allowed_pairs(seating: Seating) -> List<Pair> {
  claim every pair: Pair { result.has(pair) == seating.allows(pair) }

  var pairs = List<Pair>()
  for clockwise in 0..seating.seat_count() {
    for counterclockwise in 0..seating.seat_count() {
      pair = Pair { clockwise, counterclockwise }
      if seating.allows(pair) { pairs.push(pair) }
    }
  }

  pairs
}

// Every plan is played through before anyone is given it.
pub fn solve(seating: Seating) -> List<Pair>? {
  claim if result is some(plan) { is_shortest_solution(seating, plan) }
  claim (result is none) == is_dead_end(seating)

  plan = try search(seating)
  if solves(seating, plan) { plan } else { none }
}

// A seating that the search has reached, and the exchanges that got there.
data Lead { seating: Seating, plan: List<Pair> }

// Tries every plan of one exchange, then of two and so on, until it runs out of new seatings.
fn search(start: Seating) -> List<Pair>? {
  claim if result is some(plan) { is_shortest_solution(start, plan) }
  claim if result is none { is_dead_end(start) }

  if start.is_solved() { return [] }

  var seen = Set.of([fingerprint(start.gifts)])
  var waiting = Deque<Lead>()
  waiting.push_back(Lead { seating: start, plan: [] })

  // For the proof: every lead so far, in order, and how many of those have been explored.
  spec var leads = waiting.items()
  spec var done = 0
  while waiting.pop_front() is some(lead) {
    invariant 0 <= done <= leads.size and waiting.items() == leads[done..]
    invariant is_on_track(start, leads, done)
    invariant every number in seen { has_fingerprint(leads, number) }

    prove done < leads.size and lead == leads[done]

    // Any solution is longer than this lead's plan, so one that's just one longer is a shortest.
    proof nothing_is_missed(start, leads, done)
    pairs = allowed_pairs(lead.seating)
    for at, pair in pairs {
      invariant done < leads.size and lead == leads[done] and waiting.items() == leads[done + 1..]
      invariant is_on_track(start, leads, done)
      invariant every number in seen { has_fingerprint(leads, number) }
      invariant every tried in pairs[..at] { is_followed(leads, lead, tried) }

      after = lead.seating.exchange(pair).after
      proof one_more_exchange(start, lead.plan, lead.seating, pair)
      if after.is_solved() { return lead.plan + [pair] }
      if seen.add(fingerprint(after.gifts)) {
        next = Lead { seating: after, plan: lead.plan + [pair] }
        proof new_lead(start, leads, done, next)
        spec leads = leads + [next]
        waiting.push_back(next)
      } else {
        proof seen_before(start, leads, done, after)
      }
    }

    spec done += 1
  }

  // Every lead has been explored, so no solution is left to find.
  proof nothing_is_missed(start, leads, done)
  none
}

// A number with a digit for each seat's gift. Within one party, that also settles who's asleep.
pub fn fingerprint(gifts: [Gift]) -> Int {
  claim result == digits(gifts)

  var number = 0
  for gift in gifts { number = number * Gift.all.size + Int(gift) }
  number
}

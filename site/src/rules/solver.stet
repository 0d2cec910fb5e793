// Finds the shortest way to make every guest happy.
import ./gifts { Gift }
import ./seating { Pair, Seating }

// Whether every exchange in the plan is allowed in its turn, and the last leaves everyone happy.
pub fn solves(seating: Seating, plan: [Pair]) -> Bool {
  pair = plan.first() else return seating.is_solved()
  seating.allows(pair) and solves(seating.exchange(pair).after, plan[1..])
}

pub fn allowed_pairs(seating: Seating) -> List<Pair> {
  var pairs = List<Pair>()
  for clockwise in 0..seating.seat_count() {
    for counterclockwise in 0..seating.seat_count() {
      pair = Pair { clockwise, counterclockwise }
      if seating.allows(pair) { pairs.push(pair) }
    }
  }

  pairs
}

// The search only proposes a plan. It's played through before anyone is given it.
pub fn solve(seating: Seating) -> List<Pair>? {
  claim if result is some(plan) { solves(seating, plan) }

  plan = try search(seating)
  if solves(seating, plan) { plan } else { none }
}

// Tries every plan of one exchange, then of two and so on, until it runs out of new seatings.
fn search(start: Seating) -> List<Pair>? {
  if start.is_solved() { return [] }

  var seen = Set.of([fingerprint(start.gifts)])
  var waiting = Deque<(Seating, List<Pair>)>()
  waiting.push_back((start, []))
  while waiting.pop_front() is some((seating, plan)) {
    for pair in allowed_pairs(seating) {
      after = seating.exchange(pair).after
      if after.is_solved() { return plan + [pair] }
      if seen.add(fingerprint(after.gifts)) { waiting.push_back((after, plan + [pair])) }
    }
  }

  none
}

// A number with a digit for each seat's gift. Within one party, that also settles who's asleep.
fn fingerprint(gifts: [Gift]) -> Int {
  var number = 0
  for gift in gifts { number = number * Gift.all.size + Int(gift) }
  number
}

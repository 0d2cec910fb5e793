// Rearranges a plan's awake gifts, for the par that its host asks for.
import random { Rng }
import ./gifts { Gift }
import ./hosted { has_too_many_awake }
import ./plan { Plan }
import ./seating { Seating }
import ./solver { allowed_pairs, fingerprint }

pub type ShufflePar = Int where 1 <= it <= 4

// Gives the plan as it is only if no other arrangement would do.
pub fn shuffled(plan: Plan, par: ShufflePar, edit rng: Rng) -> Plan? {
  require not has_too_many_awake(plan.seating)

  fitting = arrangements_with_par(plan.seating, par).filter(it => has_none_home(plan.seating, it))
  others = fitting.filter(it => it != plan.seating)
  chosen = try rng.choice(if others.is_empty() { fitting } else { others })
  Plan.copy_of(chosen, plan.chapter)
}

fn has_none_home(start: Seating, arranged: Seating) -> Bool {
  for seat in 0..start.seat_count() {
    if start.is_awake(seat) and arranged.is_happy(seat) { return false }
  }

  true
}

// A search from each arrangement would take minutes, so this works back from the finish, and finds
// the par of all of them at once.
fn arrangements_with_par(start: Seating, par: ShufflePar) -> List<Seating> {
  all = orders(start.gifts, start.asleep, 0).map(gifts => start.settled(gifts))
  var winnable = Set.of([fingerprint(start.wishes)])
  var newest = List<Seating>()
  for _ in 0..par {
    newest = all.filter(it => not winnable.has(fingerprint(it.gifts)) and leads_into(it, winnable))
    for it in newest { _ = winnable.add(fingerprint(it.gifts)) }
  }

  newest
}

fn leads_into(seating: Seating, fingerprints: Set<Int>) -> Bool {
  allowed_pairs(seating)
    .any(pair => fingerprints.has(fingerprint(seating.exchange(pair).after.gifts)))
}

// Every way to hand out the gifts that are awake, leaving alone the seats before `from`.
fn orders(gifts: [Gift], asleep: [Bool], from: Size) -> List<List<Gift>> {
  if from >= gifts.size { return [copy gifts] }
  if asleep[from] { return orders(gifts, asleep, from + 1) }

  var found = List<List<Gift>>()
  for other in from..gifts.size {
    if asleep[other] { continue }
    var swapped: List<Gift> = copy gifts
    swapped.swap(from, other)
    found.append(orders(swapped, asleep, from + 1))
  }

  found
}

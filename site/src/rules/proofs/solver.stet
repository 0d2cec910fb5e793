// Why the search misses no solution, and why the first that it finds is a shortest one.
part of solver

pub spec fn digits(gifts: [Gift]) -> Int {
  last = gifts.last() else return 0
  digits(gifts[..gifts.size - 1]) * Gift.all.size + Int(last)
}

pub proof fn digits_settle_gifts(a: [Gift], b: [Gift]) {
  require a.size == b.size and digits(a) == digits(b)
  claim a == b

  if a.size > 0 { digits_settle_gifts(a[..a.size - 1], b[..b.size - 1]) }
}

// What no exchange changes.
pub spec fn is_same_party(a: Seating, b: Seating) -> Bool {
  a.wishes == b.wishes and a.is_bedtime == b.is_bedtime and (a.is_bedtime or a.asleep == b.asleep)
}

pub proof fn digits_settle_seating(a: Seating, b: Seating) {
  require is_same_party(a, b) and digits(a.gifts) == digits(b.gifts)
  claim a == b

  digits_settle_gifts(a.gifts, b.gifts)
}

spec fn leads_to(start: Seating, exchanges: [Pair], end: Seating) -> Bool {
  pair = exchanges.first() else return start == end
  start.allows(pair) and leads_to(start.exchange(pair).after, exchanges[1..], end)
}

proof fn one_more_exchange(start: Seating, exchanges: [Pair], end: Seating, pair: Pair) {
  require leads_to(start, exchanges, end) and end.allows(pair)
  claim leads_to(start, exchanges + [pair], end.exchange(pair).after)
  claim if end.exchange(pair).after.is_solved() { is_solution(start, exchanges + [pair]) }
  claim is_same_party(end, end.exchange(pair).after)

  if exchanges.size > 0 {
    one_more_exchange(start.exchange(exchanges[0]).after, exchanges[1..], end, pair)
  }
}

spec fn is_open_lead(start: Seating, lead: Lead) -> Bool {
  leads_to(start, lead.exchanges, lead.seating)
    and is_same_party(start, lead.seating)
    and not lead.seating.is_solved()
}

spec fn has_fingerprint(leads: [Lead], number: Int) -> Bool {
  any lead in leads { digits(lead.seating.gifts) == number }
}

spec fn reaches(leads: [Lead], seating: Seating, exchange_count: Int) -> Bool {
  any lead in leads {
    lead.seating == seating and lead.exchanges.size <= exchange_count
  }
}

// Whether the search has got to where this exchange goes, in no more exchanges.
spec fn is_followed(leads: [Lead], lead: Lead, pair: Pair) -> Bool {
  if lead.seating.allows(pair) {
    reaches(leads, lead.seating.exchange(pair).after, lead.exchanges.size + 1)
  } else {
    true
  }
}

spec fn is_explored(leads: [Lead], lead: Lead) -> Bool {
  every pair: Pair { is_followed(leads, lead, pair) }
}

// Shorter leads come first, and none is more than one longer than the next that's to be explored.
spec fn is_breadth_first(leads: [Lead], done: Int) -> Bool {
  require 0 <= done

  (every later in 0..leads.size {
    every earlier in 0..later { leads[earlier].exchanges.size <= leads[later].exchanges.size }
  })
    and (done >= leads.size
      or every lead in leads { lead.exchanges.size <= leads[done].exchanges.size + 1 })
}

spec fn is_on_track(start: Seating, leads: [Lead], done: Int) -> Bool {
  0 <= done <= leads.size
    and reaches(leads, start, 0)
    and is_breadth_first(leads, done)
    and (every lead in leads { is_open_lead(start, lead) })
    and every at in 0..done { is_explored(leads, leads[at]) }
}

proof fn new_lead(start: Seating, leads: [Lead], done: Int, next: Lead) {
  require is_on_track(start, leads, done) and done < leads.size
  require is_open_lead(start, next) and next.exchanges.size == leads[done].exchanges.size + 1
  claim is_on_track(start, leads + [next], done)
  claim reaches(leads + [next], next.seating, next.exchanges.size)
}

proof fn seen_before(start: Seating, leads: [Lead], done: Int, seating: Seating) {
  require is_on_track(start, leads, done) and done < leads.size
  require is_same_party(start, seating) and has_fingerprint(leads, digits(seating.gifts))
  claim reaches(leads, seating, leads[done].exchanges.size + 1)

  if leads.first_where(lead => digits(lead.seating.gifts) == digits(seating.gifts)) is some(lead) {
    digits_settle_seating(lead.seating, seating)
  }
}

// Follow any solution from a seating that's been reached. It has to come to a lead that's still
// waiting, since an explored lead only goes to other leads, and none of those is solved.
proof fn passes_a_waiting_lead(
  start: Seating,
  leads: [Lead],
  done: Int,
  at: Int,
  exchanges: [Pair],
) {
  require is_on_track(start, leads, done) and 0 <= at < leads.size
  require is_solution(leads[at].seating, exchanges)
  decreases exchanges.size
  claim done < leads.size and leads[done].exchanges.size < leads[at].exchanges.size + exchanges.size

  if at < done {
    after = leads[at].seating.exchange(exchanges[0]).after
    prove is_followed(leads, leads[at], exchanges[0])
    is_next = leads.find_where(
      lead => lead.seating == after and lead.exchanges.size <= leads[at].exchanges.size + 1
    )
    if is_next is some(next) {
      passes_a_waiting_lead(start, leads, done, next, exchanges[1..])
    }
  }
}

proof fn nothing_is_missed(start: Seating, leads: [Lead], done: Int) {
  require is_on_track(start, leads, done)
  claim if done == leads.size {
    is_dead_end(start)
  } else {
    takes_at_least(start, leads[done].exchanges.size + 1)
  }

  if leads.find_where(lead => lead.seating == start and lead.exchanges.size == 0) is some(at) {
    prove every exchanges: List<Pair> {
      if is_solution(start, exchanges) {
        done < leads.size and leads[done].exchanges.size < exchanges.size
      }
    } by {
      passes_a_waiting_lead(start, leads, done, at, exchanges)
    }
  }
}

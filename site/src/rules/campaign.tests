import ./gifts { Gift }
import ./model { table_of }
import ./party { arrange }
import ./surprise { make_up }
import ./solver { allowed_pairs, solve, solves }

expect parties.size == Chapter.all.size * parties_per_chapter

test "each party can be solved at par, and no faster" {
  set_time_limit(120s)
  for party in parties { expect solve(party.start())?.size == party.par }
}

fn expect_par_in_model(party: Party) {
  model = table_of(party.wishes, party.gifts, party.sleep)
  expect model.can_be_won_within(party.par) and not model.can_be_won_within(party.par - 1)
}

test "trying every exchange in the model gives each party's par" {
  set_time_limit(120s)
  for party in parties { expect_par_in_model(party) }
}

test "trying every exchange in the model gives a made-up party's par" (
  chapter: Chapter,
  seed: Int,
) {
  set_time_limit(120s)
  expect_par_in_model(make_up("Test", chapter, seed))
}

test "each party has the sleepers that its chapter promises" {
  for index, party in parties {
    chapter = chapter_of(index + 1)
    expect party.start().is_bedtime == (chapter == :bedtime)
    if chapter != :bedtime {
      expect party.start().asleep.has(true) == (chapter == :nap_time)
    }
  }
}

// A hint searches every seating that can be reached, and seven gifts have 5,040 at the most.
test "no party has more than seven gifts awake" {
  for party in parties {
    expect party.start().asleep.count(is_asleep => not is_asleep) <= 7
  }
}

test "the big table has just one solution at par, as its tip says" {
  party = parties.first_where(it => it.title == "The big table") else panic("no such party")
  start = party.start()
  pairs = allowed_pairs(start)
  expect pairs.sum(first => pairs.count(second => solves(start, [first, second]))) == 1
}

test "the last two gifts get home just if their numbers add up to an even number" (
  a: Gift,
  b: Gift,
) {
  if a == b { return }
  exchanges = solve(arrange([a, b], [b, a], sleep: :bedtime))
  expect (exchanges is not none) == ((a.seats + b.seats) % 2 == 0)
}

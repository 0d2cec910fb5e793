import random
import ./campaign { Chapter }
import ./model { fewest_exchanges, table_of }
import ./party { arrange }
import ./seating { Sleep }

test "a solution is checked to its end" {
  seating = arrange(
    [:puppy, :kitten, :tortoise, :duckling, :robot],
    [:tortoise, :duckling, :kitten, :robot, :puppy],
  )
  right = Pair { clockwise: 0, counterclockwise: 1 }
  expect solves(seating, [right])
  expect not solves(seating, [])
  expect not solves(seating, [right.reversed()])
  expect not solves(seating, [right, right.reversed()])
  expect not solves(seating, [Pair { clockwise: 0, counterclockwise: 7 }, right])
}

// With two gifts left awake, every hop swaps them back, so only the total number of hops matters.
test "the last two gifts can be a dead end" {
  expect solve(arrange([:robot, :duckling], [:duckling, :robot], sleep: :bedtime)) is none
  expect solve(arrange([:robot, :kitten], [:kitten, :robot], sleep: :bedtime))?.size == 1
}

fn is_solvable_within(seating: Seating, exchanges: Int) -> Bool {
  if seating.is_solved() { return true }
  exchanges > 0
    and allowed_pairs(seating)
      .any(pair => is_solvable_within(seating.exchange(pair).after, exchanges - 1))
}

test "no solution is shorter than the one that's found" (seed: u32, is_bedtime: Bool) {
  var rng = random.new(seed)
  wishes = rng.sample(Gift.all, 4)
  gifts = rng.sample(wishes, 4)
  seating = arrange(wishes, gifts, sleep: if is_bedtime { :bedtime } else { :nobody })
  match solve(seating) {
    some(exchanges) =>
      expect exchanges.is_empty() or not is_solvable_within(seating, exchanges.size - 1)
    none => expect not is_solvable_within(seating, 3)
  }
}

// Compares the search with the model on every way to hand out the gifts that aren't napping, and
// returns how many of those are dead ends.
fn compare_every_seating(wishes: [Gift], sleep: Sleep) -> Int {
  tables = table_of(wishes, wishes, sleep).every_seating()
  fewest = fewest_exchanges(tables)
  for it in tables {
    expect solve(arrange(wishes, it.gifts, sleep: sleep))?.size == fewest.get(it.gifts)
  }

  tables.size - fewest.size
}

test "the search agrees with the model on every seating of a table" (seed: u32, chapter: Chapter) {
  set_time_limit(120s)
  var rng = random.new(seed)
  napper_count = if chapter == :nap_time { 1 + rng.below(5) } else { 0 }
  wishes = rng.sample(Gift.all, 2 + rng.below(4) + napper_count)
  sleep = match chapter {
    :tea_time => Sleep.nobody
    :nap_time =>
      Sleep.nappers(rng.sample(List.filled_by(wishes.size, at => Size(at)), napper_count))
    :bedtime => Sleep.bedtime
  }

  _ = compare_every_seating(wishes, sleep)
}

test "the search and the model find the same dead ends, at bedtime and among nappers" {
  set_time_limit(120s)
  six: List<Gift> = [:kitten, :mouse, :duckling, :racer, :robot, :puppy]

  // Each dead end has just two gifts awake, one with an odd number and one with an even one.
  expect compare_every_seating(six, :bedtime) == 4 * 2
  expect compare_every_seating(six, :nappers([1, 3, 4, 5])) == 1
}

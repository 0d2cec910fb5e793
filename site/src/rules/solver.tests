import random
import ./party { arrange }

test "a plan is checked to its end" {
  seating = arrange(
    [:puppy, :kitten, :tortoise, :duckling, :robot],
    [:tortoise, :duckling, :kitten, :robot, :puppy],
  )
  right = Pair { clockwise: 0, counterclockwise: 1 }
  expect solves(seating, [right])
  expect not solves(seating, [])
  expect not solves(seating, [right.reversed()])
  expect not solves(seating, [right, right.reversed()])
  expect not solves(seating, [Pair { clockwise: 0, counterclockwise: 7 }, right])
}

// With two gifts left awake, every hop swaps them back, so only the total number of hops matters.
test "the last two gifts can be a dead end" {
  expect solve(arrange([:robot, :duckling], [:duckling, :robot], sleep: :bedtime)) is none
  expect solve(arrange([:robot, :kitten], [:kitten, :robot], sleep: :bedtime))?.size == 1
}

fn is_solvable_within(seating: Seating, exchanges: Int) -> Bool {
  if seating.is_solved() { return true }
  exchanges > 0
    and allowed_pairs(seating)
      .any(pair => is_solvable_within(seating.exchange(pair).after, exchanges - 1))
}

test "no plan is shorter than the one that's found" (seed: u32, is_bedtime: Bool) {
  var rng = random.new(seed)
  wishes = rng.sample(Gift.all, 4)
  gifts = rng.sample(wishes, 4)
  seating = arrange(wishes, gifts, sleep: if is_bedtime { :bedtime } else { :nobody })
  match solve(seating) {
    some(plan) => expect plan.is_empty() or not is_solvable_within(seating, plan.size - 1)
    none => expect not is_solvable_within(seating, 3)
  }
}

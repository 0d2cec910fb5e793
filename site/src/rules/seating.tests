import random
import ./model { table_of }
import ./party { arrange }

const five: List<Gift> = [:tortoise, :duckling, :kitten, :robot, :puppy]

test "the boxes change hands, the faster gift runs, and then the slower" {
  exchange = arrange(five, five).exchange(Pair { clockwise: 0, counterclockwise: 1 })
  expect exchange.swapped == [:duckling, :tortoise, :kitten, :robot, :puppy]
  expect exchange.first == Run { gift: :duckling, direction: :counterclockwise, path: [0, 4, 3] }
  expect exchange.halfway == [:puppy, :tortoise, :kitten, :duckling, :robot]
  expect exchange.second == Run { gift: :tortoise, direction: :clockwise, path: [1, 2] }
  expect exchange.after.gifts == [:puppy, :kitten, :tortoise, :duckling, :robot]
}

test "the slower gift starts from where it was shuffled to, and can shuffle the faster" {
  exchange = arrange(five, five).exchange(Pair { clockwise: 4, counterclockwise: 2 })
  expect exchange.first.path == [2, 3, 4, 0, 1]
  expect exchange.halfway == [:duckling, :puppy, :robot, :kitten, :tortoise]
  expect exchange.second.path == [3, 2, 1, 0]
  expect exchange.after.gifts == [:kitten, :duckling, :puppy, :robot, :tortoise]
}

test "with equal numbers, the wind-up toy goes first whichever was chosen first" {
  pair = Pair { clockwise: 0, counterclockwise: 3 }
  expect arrange(five, five).exchange(pair).first.gift == :robot
  expect arrange(five, five).exchange(pair.reversed()).first.gift == :robot
}

test "after bedtime, a gift that ends an exchange at home falls asleep" {
  start = arrange([:puppy, :kitten, :robot, :tortoise, :duckling], five, sleep: :bedtime)
  after = start.exchange(Pair { clockwise: 0, counterclockwise: 1 }).after
  expect after.asleep == [true, true, false, false, false]
  expect after.happy_count() == 2
}

test "an exchange needs two different guests whose gifts are awake" {
  seating = arrange(five, five, sleep: :nappers([2]))
  expect seating.allows(Pair { clockwise: 0, counterclockwise: 4 })
  for (a, b) in [(1, 1), (2, 0), (0, 2), (0, 5)] {
    expect not seating.allows(Pair { clockwise: a, counterclockwise: b })
  }
}

test "a seating that could never come right is refused" {
  expect Seating.of([:hare, :robot], [:hare], :nobody) is none
  expect Seating.of([:hare, :robot], [:hare, :puppy], :nobody) is none
  expect Seating.of([:hare, :hare], [:hare, :hare], :nobody) is none
  expect Seating.of([:hare, :robot], [:robot, :hare], :nappers([0])) is none
}

test "every exchange matches a plain model" (seed: u32) {
  var rng = random.new(seed)
  seat_count = 2 + rng.below(9)
  gifts = rng.sample(Gift.all, seat_count)
  nappers = List.filled_by(rng.below(seat_count), _ => Size(rng.below(seat_count)))
  seating = arrange(gifts, gifts, sleep: :nappers(nappers))
  model = table_of(gifts, gifts, :nappers(nappers))
  for a in 0..seat_count {
    for b in 0..seat_count {
      pair = Pair { clockwise: a, counterclockwise: b }
      if seating.allows(pair) {
        expect seating.exchange(pair).after.gifts == model.after_exchange(gifts[a], gifts[b]).gifts
      }
    }
  }
}

// Who holds what, and the one way to change that: an exchange.
import ./gifts { Gift }
import ./ring { Direction }
import ./run { Run, is_lawful, is_result_of, let_loose }

// Which gifts sleep. After bedtime, every gift nods off as soon as an exchange leaves it with the
// guest who wished for it.
pub type Sleep = nobody | nappers(seats: List<Size>) | bedtime

// The lists have an item for each seat, in clockwise order.
pub type Seating {
  pub readonly wishes: List<Gift>,
  pub readonly gifts: List<Gift>,
  pub readonly asleep: List<Bool>,
  pub readonly is_bedtime: Bool,
}
  // Each guest holds exactly one gift. None is lost, and none is in two places.
  claim @gifts.size == @wishes.size and @asleep.size == @wishes.size
  claim are_distinct(@wishes) and is_permutation(@gifts, @wishes)
  // A sleeper can never leave, so it mustn't be with the wrong guest.
  claim every seat in 0..@gifts.size {
    if @asleep[seat] { @gifts[seat] == @wishes[seat] }
  }
  // After bedtime, no gift that's home is still awake.
  claim every seat in 0..@gifts.size {
    if @is_bedtime and @gifts[seat] == @wishes[seat] { @asleep[seat] }
  }

fn copies(gift: Gift, gifts: [Gift]) -> Int {
  claim result == gifts.count_of(gift)

  gifts.count(other => other == gift)
}

fn are_distinct(gifts: [Gift]) -> Bool { gifts.all(gift => copies(gift, gifts) == 1) }

pub proof fn no_gift_is_in_two_seats(seating: Seating, a: Size, b: Size) {
  require a < seating.gifts.size and b < seating.gifts.size and a != b
  claim seating.gifts[a] != seating.gifts[b]
}

spec fn is_napper(seat: Size, sleep: Sleep) -> Bool { sleep is :nappers(seats) and seats.has(seat) }

pub fn Seating.of(wishes: [Gift], gifts: [Gift], sleep: Sleep) -> Seating? {
  // There's a seating just if each gift is wished for once and held once, and every napper is home.
  claim (result is not none)
    == (wishes.all_distinct(gift => gift)
      and is_permutation(gifts, wishes)
      and every seat in 0..gifts.size {
        if is_napper(seat, sleep) { gifts[seat] == wishes[seat] }
      })

  claim if result is some(seating) {
    seating.wishes == wishes
      and seating.gifts == gifts
      and seating.is_bedtime == (sleep == :bedtime)
  }

  // The nappers start asleep, and so at bedtime do the gifts that are home. No others do.
  claim if result is some(seating) {
    every seat in 0..gifts.size {
      seating.asleep[seat]
        == (is_napper(seat, sleep) or (sleep == :bedtime and gifts[seat] == wishes[seat]))
    }
  }

  if gifts.size != wishes.size or not are_distinct(wishes) { return none }
  if Gift.all.any(gift => copies(gift, gifts) != copies(gift, wishes)) { return none }

  asleep = List.filled_by(gifts.size, seat => match sleep {
    :nobody => false
    :nappers(seats) => seats.has(seat)
    :bedtime => gifts[seat] == wishes[seat]
  })

  for seat in 0..gifts.size {
    if asleep[seat] and gifts[seat] != wishes[seat] { return none }
  }

  Seating { wishes, gifts, asleep, is_bedtime: sleep == :bedtime }
}

pub fn Seating.seat_count(self) -> Size { @wishes.size }

pub fn Seating.is_happy(self, seat: Size) -> Bool { @gifts[seat] == @wishes[seat] }

pub fn Seating.happy_count(self) -> Size {
  claim result == range_list(0, @wishes.size).count(seat => @gifts[seat] == @wishes[seat])

  // The score never says that everyone's happy unless the party is won, or the other way round.
  claim (result == @seat_count()) == @is_solved()

  var count = 0
  for seat in 0..@seat_count() {
    if @is_happy(seat) { count += 1 }
  }

  count
}

pub fn Seating.is_solved(self) -> Bool {
  claim result == every seat in 0..@wishes.size { @gifts[seat] == @wishes[seat] }

  @gifts == @wishes
}

pub fn Seating.is_awake(self, seat: Size) -> Bool {
  claim result == (@asleep.get(seat) == false)

  seat < @asleep.size and not @asleep[seat]
}

// The seats of the two guests who exchange boxes, named for the way that each one's gift will run.
pub data Pair { clockwise: Size, counterclockwise: Size }

pub fn Pair.reversed(self) -> Pair {
  claim result.clockwise == @counterclockwise and result.counterclockwise == @clockwise

  Pair { clockwise: @counterclockwise, counterclockwise: @clockwise }
}

pub fn Seating.allows(self, pair: Pair) -> Bool {
  claim result
    == (pair.clockwise != pair.counterclockwise
      and @asleep.get(pair.clockwise) == false
      and @asleep.get(pair.counterclockwise) == false)

  pair.clockwise != pair.counterclockwise
    and @is_awake(pair.clockwise)
    and @is_awake(pair.counterclockwise)
}

// All that happens in an exchange, in order: the gifts once the boxes have changed hands, the first
// run, the gifts once that runner has settled, the second run, and how the table is left.
pub data Exchange {
  pair: Pair,
  swapped: List<Gift>,
  first: Run,
  halfway: List<Gift>,
  second: Run,
  after: Seating,
}

spec fn is_swap(pair: Pair, before: [Gift], after: [Gift]) -> Bool {
  (a, b) = (pair.clockwise, pair.counterclockwise)
  after.size == before.size and every seat in 0..before.size {
    after[seat] == before.get(if seat == a { b } else if seat == b { a } else { seat })
  }
}

spec fn is_run_of(run: Run, gift: Gift, direction: Direction) -> Bool {
  run.gift == gift and run.direction == direction
}

pub fn Seating.exchange(self, pair: Pair) -> Exchange {
  require @allows(pair)

  // An exchange that's allowed can always be made.
  claim never panics
  claim terminates

  // The two chosen gifts change hands, and then run opposite ways.
  claim result.pair == pair and is_swap(pair, @gifts, result.swapped)
  claim [result.first, result.second].any(run => is_run_of(run, @gifts[pair.clockwise], :clockwise))
  claim [result.first, result.second].any(
    run => is_run_of(run, @gifts[pair.counterclockwise], :counterclockwise)
  )

  // The faster has settled before the slower takes a step.
  claim result.first.gift.is_faster_than(result.second.gift)
  claim is_lawful(result.first, @asleep) and is_lawful(result.second, @asleep)
  claim is_result_of(result.first, result.swapped, result.halfway)
  claim is_result_of(result.second, result.halfway, result.after.gifts)

  // Nobody's wish changes, no sleeper moves or wakes, and only bedtime makes new ones.
  claim result.after.wishes == @wishes and result.after.is_bedtime == @is_bedtime
  claim every seat in 0..@gifts.size {
    if @asleep[seat] { result.after.gifts[seat] == @gifts[seat] }
  }

  claim every seat in 0..@gifts.size {
    result.after.asleep[seat] == (@asleep[seat] or (@is_bedtime and result.after.is_happy(seat)))
  }

  (clockwise, counterclockwise) = (@gifts[pair.clockwise], @gifts[pair.counterclockwise])

  // No two gifts at a table are the same, so one of these is the faster.
  prove clockwise != counterclockwise

  // Nor does a sleeper's seat hold either of them, so each is awake wherever it's been shuffled to.
  prove every seat in 0..@gifts.size {
    if @asleep[seat] {
      @gifts[seat] != clockwise and @gifts[seat] != counterclockwise
    }
  } by {
    no_gift_is_in_two_seats(self, seat, pair.clockwise)
    no_gift_is_in_two_seats(self, seat, pair.counterclockwise)
  }

  (faster, slower, fast_way, slow_way) = if clockwise.is_faster_than(counterclockwise) {
    (clockwise, counterclockwise, Direction.clockwise, Direction.counterclockwise)
  } else {
    (counterclockwise, clockwise, Direction.counterclockwise, Direction.clockwise)
  }

  var gifts = copy @gifts
  gifts.swap(pair.clockwise, pair.counterclockwise)
  swapped = gifts
  prove is_permutation(gifts, @wishes)

  first = let_loose(edit gifts, @asleep, seat_of(faster, gifts), fast_way)
  halfway = gifts

  prove gifts.has(slower)

  // The faster runner may have shuffled the slower one on its way past.
  second = let_loose(edit gifts, @asleep, seat_of(slower, gifts), slow_way)
  Exchange { pair, swapped, first, halfway, second, after: @settled(gifts) }
}

fn seat_of(gift: Gift, gifts: [Gift]) -> Size {
  gifts.find(gift) else panic("a gift has left the table")
}

// The same table with its awake gifts moved, and at bedtime with those that are home asleep.
pub fn Seating.settled(self, take gifts: List<Gift>) -> Seating {
  proved require is_permutation(gifts, @gifts) and gifts.size == @gifts.size
  proved require every seat in 0..gifts.size {
    if @asleep[seat] { gifts[seat] == @gifts[seat] }
  }

  asleep = List.filled_by(
    gifts.size,
    seat => @asleep[seat] or (@is_bedtime and gifts[seat] == @wishes[seat]),
  )
  Seating { wishes: copy @wishes, gifts, asleep, is_bedtime: @is_bedtime }
}

// How to get round a table whose seats are numbered clockwise from 0.

pub table Direction | label: Str {
  clockwise         | "clockwise"
  counterclockwise  | "counterclockwise"
}

// How many seats it is from one to another, going the given way and counting every seat. From a
// seat to itself is a whole lap.
pub fn distance(from: Size, to: Size, direction: Direction, seat_count: Size) -> Int {
  ahead = if direction == :clockwise { to - from } else { from - to }
  if ahead > 0 { ahead } else { ahead + seat_count }
}

fn neighbor(seat: Size, direction: Direction, seat_count: Size) -> Size {
  require seat < seat_count

  match direction {
    :clockwise => if seat + 1 == seat_count { 0 } else { seat + 1 }
    :counterclockwise => if seat == 0 { seat_count - 1 } else { seat - 1 }
  }
}

// Whether `to` is the first seat after `from` whose gift is awake.
pub spec fn is_next_awake(asleep: [Bool], from: Size, to: Size, direction: Direction) -> Bool {
  to < asleep.size and not asleep[to] and every seat in 0..asleep.size {
    asleep[seat]
      or distance(from, seat, direction, asleep.size) >= distance(from, to, direction, asleep.size)
  }
}

pub fn next_awake(asleep: [Bool], from: Size, direction: Direction) -> Size {
  require from < asleep.size and not asleep[from]
  claim is_next_awake(asleep, from, result, direction)

  var seat = neighbor(from, direction, asleep.size)
  while asleep[seat] {
    decreases asleep.size - distance(from, seat, direction, asleep.size)

    seat = neighbor(seat, direction, asleep.size)
  }

  seat
}

expect distance(4, 1, :clockwise, 5) == 2
expect distance(4, 1, :counterclockwise, 5) == 3
expect distance(2, 2, :clockwise, 5) == 5
expect next_awake([false, true, true, false], 0, :clockwise) == 3
expect next_awake([true, false, false, true], 1, :counterclockwise) == 2

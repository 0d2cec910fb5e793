// The guests that the player has picked so far. The first one's gift will run clockwise.
import ./ring { Direction }
import ./seating { Pair, Seating }

pub type Choice = nobody | one(seat: Size) | two(pair: Pair)

pub spec fn is_playable(choice: Choice, seating: Seating) -> Bool {
  match choice {
    :nobody => true
    :one(seat) => seating.is_awake(seat)
    :two(pair) => seating.allows(pair)
  }
}

// The seats in the order that they were picked.
pub spec fn picks(choice: Choice) -> [Size] {
  match choice {
    :nobody => []
    :one(seat) => [seat]
    :two(pair) => [pair.clockwise, pair.counterclockwise]
  }
}

// Picking a guest again takes back that pick and any later one. A third guest replaces the second.
pub fn Choice.picking(self, seat: Size, seating: Seating) -> Choice {
  claim if is_playable(self, seating) { is_playable(result, seating) }

  // A pick is ignored just if that guest's gift is asleep.
  claim (result == self) == not seating.is_awake(seat)
  claim if seating.is_awake(seat) {
    picks(result) == match picks(self).find(seat) {
      some(at) => picks(self)[..at]
      none => picks(self)[..min(picks(self).size, 1)] + [seat]
    }
  }

  if not seating.is_awake(seat) { return self }
  match self {
    :nobody => :one(seat)
    :one(first) if seat == first => :nobody
    :one(first) => :two(Pair { clockwise: first, counterclockwise: seat })
    :two(pair) if seat == pair.clockwise => :nobody
    :two(pair) if seat == pair.counterclockwise => :one(pair.clockwise)
    :two(pair) => :two(Pair { ..pair, counterclockwise: seat })
  }
}

pub fn Choice.pair(self) -> Pair? {
  claim (result is not none) == (picks(self).size == 2)
  claim if result is some(pair) { picks(self) == [pair.clockwise, pair.counterclockwise] }

  if self is :two(pair) { pair } else { none }
}

// The way that this seat's gift will run, if it's one of those picked.
pub fn Choice.direction_of(self, seat: Size) -> Direction? {
  claim (result is not none) == picks(self).has(seat)
  claim (result == :clockwise) == (picks(self).first() == seat)

  match self {
    :one(first) if seat == first => :clockwise
    :two(pair) if seat == pair.clockwise => :clockwise
    :two(pair) if seat == pair.counterclockwise => :counterclockwise
    else => none
  }
}

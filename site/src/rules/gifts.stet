// The presents. Each number of seats belongs to one animal and one wind-up toy.

pub table Gift | label: Str   | seats: Int | is_toy: Bool {
  tortoise     | "tortoise"   | 1          | false
  robot        | "robot"      | 1          | true
  duckling     | "duckling"   | 2          | false
  teeth        | "chatterbox" | 2          | true
  kitten       | "kitten"     | 3          | false
  mouse        | "tin mouse"  | 3          | true
  puppy        | "puppy"      | 4          | false
  train        | "train"      | 4          | true
  hare         | "hare"       | 5          | false
  racer        | "race car"   | 5          | true
}

claim every gift: Gift { 1 <= gift.seats <= 5 }

// The bigger number is faster. If the numbers are equal, clockwork beats legs.
pub fn Gift.is_faster_than(self, other: Gift) -> Bool {
  claim if @seats > other.seats { result }
  claim if @seats == other.seats and self != other { result == @is_toy }

  if @seats == other.seats { @is_toy and not other.is_toy } else { @seats > other.seats }
}

// Of two different gifts, exactly one is the faster, so no race is a tie.
claim every a: Gift {
  every b: Gift { a == b or a.is_faster_than(b) != b.is_faster_than(a) }
}

// The rules that the player reads list the gifts in this order, as slowest to fastest.
claim every a in 0..Gift.all.size {
  every b in 0..Gift.all.size { Gift.all[a].is_faster_than(Gift.all[b]) == (a > b) }
}

expect Gift.hare.is_faster_than(:train)
expect Gift.mouse.is_faster_than(:kitten)
expect not Gift.robot.is_faster_than(:duckling)

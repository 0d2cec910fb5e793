// A plain model of planning, from the rules in README.md. It calls none of the planner's code.
import random { Rng }
import ./campaign { Chapter, chapter_of, parties }
import ./gifts { Gift }

pub data Seat { wish: Gift, gift: Gift, is_asleep: Bool = false }
pub data Sketch { chapter: Chapter, seats: List<Seat> }

pub type Change =
  | add_guest
  | remove_guest
  | wish(seat: Size, gift: Gift)
  | swap(a: Size, b: Size)
  | switch_to(chapter: Chapter)
  | toggle_nap(seat: Size)

pub fn sketch_of_party(number: Int) -> Sketch {
  party = parties[number - 1]
  seats = List.filled_by(party.wishes.size, at => Seat {
    wish: party.wishes[at],
    gift: party.gifts[at],
    is_asleep: party.sleep is :nappers(nappers) and nappers.has(at),
  })

  Sketch { chapter: chapter_of(number), seats }.after(:switch_to(chapter_of(number)))
}

pub fn Sketch.random_change(self, edit rng: Rng) -> Change {
  count = @seats.size
  seat: Size = rng.below(count)
  match rng.below(6) {
    0 if count < 9 => :add_guest
    1 if count > 4 => :remove_guest
    2 => :wish(seat, Gift.all[rng.below(10)])
    3 => :switch_to(Chapter.all[rng.below(3)])
    4 => :toggle_nap(seat)
    else => :swap(seat, (seat + 1 + rng.below(count - 1)) % count)
  }
}

pub fn Sketch.after(self, change: Change) -> Sketch {
  var seats = copy @seats, chapter = @chapter
  match change {
    :add_guest => {
      unused = Gift.all.filter(gift => seats.all(it => it.gift != gift))
      slowest = unused.min_by(gift => (gift.seats, gift.is_toy)) else panic("no gift")
      seats.push(Seat { wish: slowest, gift: slowest })
    }
    :remove_guest => {
      gone = seats.pop() else panic("no guest")
      for edit it in seats {
        if it.gift == gone.wish { it.gift = gone.gift }
      }
    }
    :wish(seat, gift) => {
      former = seats[seat].wish
      is_wished_for = seats.any(it => it.wish == gift)
      for edit it in seats {
        if it.wish == gift { it.wish = former }
        if it.gift == former and not is_wished_for { it.gift = gift }
      }

      seats[seat].wish = gift
    }
    :swap(a, b) => {
      seats[a].gift = @seats[b].gift
      seats[b].gift = @seats[a].gift
    }
    :switch_to(other) => chapter = other
    :toggle_nap(seat) => seats[seat].is_asleep = not seats[seat].is_asleep
  }

  for edit it in seats {
    if chapter == :bedtime { it.is_asleep = true }
    if chapter == :tea_time or it.gift != it.wish { it.is_asleep = false }
  }

  Sketch { chapter, seats }
}

import random
import ./campaign { PartyNumber, chapter_of, parties }
import ./plan_model { Change, Seat, Sketch, sketch_of_party }

pub fn plan_of_party(number: PartyNumber) -> Plan {
  Plan.copy_of(parties[number - 1].start(), chapter_of(number))
}

pub fn changed(plan: Plan, change: Change) -> Plan {
  match change {
    :add_guest => plan.with_guest_added()
    :remove_guest => plan.without_last_guest()
    :wish(seat, gift) => plan.with_wish(seat, gift)
    :swap(a, b) => plan.with_boxes_swapped(a, b)
    :switch_to(chapter) => plan.at(chapter)
    :toggle_nap(seat) => plan.with_nap_toggled(seat)
  }
}

pub fn sketch_of(plan: Plan) -> Sketch {
  seating = plan.seating
  seats = List.filled_by(seating.seat_count(), at => Seat {
    wish: seating.wishes[at],
    gift: seating.gifts[at],
    is_asleep: seating.asleep[at],
  })

  Sketch { chapter: plan.chapter, seats }
}

test "a plan keeps step with the model, whatever its host changes" (
  number: PartyNumber,
  seed: u32,
) {
  var rng = random.new(seed)
  var plan = plan_of_party(number), sketch = sketch_of_party(number)
  for _ in 0..60 {
    expect sketch_of(plan) == sketch
    expect plan.can_add_guest() == (sketch.seats.size != 9)
    expect plan.can_remove_guest() == (sketch.seats.size != 4)
    change = sketch.random_change(edit rng)
    plan = changed(plan, change)
    sketch = sketch.after(change)
  }
}

test "a napper's new gift sleeps in its place, but a swap of wishes wakes it" {
  plan = plan_of_party(7)
  expect plan.with_wish(2, :racer).seating.asleep[2]
  expect not plan.with_wish(2, :hare).seating.asleep[2]
  expect plan.with_wish(2, :tortoise) == plan
}

test "a guest who's added sleeps only at bedtime" {
  for chapter in Chapter.all {
    added = plan_of_party(4).at(chapter).with_guest_added().seating
    expect added.gifts[4] == :teeth and added.asleep[4] == (chapter == :bedtime)
  }
}

// A party that's being planned, and the changes that its host can make.
import ./campaign { Chapter }
import ./gifts { Gift }
import ./seating { Seating, Sleep }

const min_guests = 4
const max_guests = 9

// The seating's own claims say that each guest holds exactly one gift, that exactly one guest
// wishes for it, and that every sleeper is home.
pub type Plan { pub readonly chapter: Chapter, pub readonly seating: Seating }
  claim 4 <= @seating.wishes.size <= 9
  claim @seating.is_bedtime == (@chapter == :bedtime)
  claim @chapter != :tea_time or not @seating.asleep.has(true)

// A gift sleeps just if it's home, and it's bedtime, or it's nap time and its seat is marked.
pub spec fn sleeps_as_marked(plan: Plan, marks: [Bool]) -> Bool {
  every seat in 0..plan.seating.asleep.size {
    plan.seating.asleep[seat]
      == (plan.seating.gifts[seat] == plan.seating.wishes[seat]
        and (plan.chapter == :bedtime or (plan.chapter == :nap_time and marks.get(seat) == true)))
  }
}

pub fn Plan.of(chapter: Chapter, wishes: [Gift], gifts: [Gift], marks: [Bool]) -> Plan? {
  claim (result is not none)
    == (4 <= wishes.size <= 9
      and wishes.all_distinct(gift => gift)
      and is_permutation(gifts, wishes))
  claim if result is some(plan) {
    plan.chapter == chapter
      and plan.seating.wishes == wishes
      and plan.seating.gifts == gifts
      and sleeps_as_marked(plan, marks)
  }

  if not (min_guests <= wishes.size <= max_guests) or gifts.size != wishes.size { return none }
  Plan { chapter, seating: try Seating.of(wishes, gifts, sleep_at(chapter, wishes, gifts, marks)) }
}

pub fn Plan.sleep(self) -> Sleep {
  claim Seating.of(@seating.wishes, @seating.gifts, result) == @seating

  sleep_at(@chapter, @seating.wishes, @seating.gifts, @seating.asleep)
}

fn sleep_at(chapter: Chapter, wishes: [Gift], gifts: [Gift], marks: [Bool]) -> Sleep {
  match chapter {
    :tea_time => :nobody
    :nap_time => :nappers(nappers(wishes, gifts, marks))
    :bedtime => :bedtime
  }
}

fn nappers(wishes: [Gift], gifts: [Gift], marks: [Bool]) -> List<Size> {
  require gifts.size == wishes.size
  claim every seat in 0..gifts.size {
    result.has(seat) == (gifts[seat] == wishes[seat] and marks.get(seat) == true)
  }

  var seats = List<Size>()
  for seat, gift in gifts {
    if gift == wishes[seat] and marks.get(seat) == true { seats.push(seat) }
  }

  seats
}

// Every change ends here, so every change wakes and settles the gifts by the same rule.
fn laid(chapter: Chapter, wishes: [Gift], gifts: [Gift], marks: [Bool]) -> Plan {
  proved require 4 <= wishes.size <= 9
  proved require wishes.all_distinct(gift => gift) and is_permutation(gifts, wishes)

  Plan.of(chapter, wishes, gifts, marks) else panic("those gifts don't fit those wishes")
}

pub fn Plan.copy_of(start: Seating, chapter: Chapter) -> Plan {
  require 4 <= start.wishes.size <= 9
  claim result.chapter == chapter and sleeps_as_marked(result, start.asleep)
  claim result.seating.wishes == start.wishes and result.seating.gifts == start.gifts

  laid(chapter, start.wishes, start.gifts, start.asleep)
}

pub fn Plan.can_add_guest(self) -> Bool { @seating.seat_count() < max_guests }

pub fn Plan.can_remove_guest(self) -> Bool { @seating.seat_count() > min_guests }

// What a change to the guests, wishes or boxes does to sleep: a gift that stops being home wakes.
spec fn keeps_sleepers(before: Plan, after: Plan) -> Bool {
  after.chapter == before.chapter and sleeps_as_marked(after, before.seating.asleep)
}

pub fn Plan.with_guest_added(self) -> Plan {
  require @can_add_guest()
  claim never panics
  claim keeps_sleepers(self, result)
  claim result.seating.wishes.last() is some(added)
    and result.seating.wishes == @seating.wishes + [added]
    and result.seating.gifts == @seating.gifts + [added]
    and every other: Gift {
      @seating.wishes.has(other) or not added.is_faster_than(other)
    }

  proof no_more_kinds_than_gifts(@seating.wishes)
  gift = Gift.all.first_where(it => not @seating.wishes.has(it)) else panic("no gift is unused")
  laid(@chapter, @seating.wishes + [gift], @seating.gifts + [gift], @seating.asleep)
}

// So fewer than ten guests leave a gift unused.
proof fn no_more_kinds_than_gifts(gifts: [Gift]) {
  claim Gift.all.count(gift => gifts.has(gift)) <= gifts.size

  if gifts.size > 0 { no_more_kinds_than_gifts(gifts[..gifts.size - 1]) }
}

pub fn Plan.without_last_guest(self) -> Plan {
  require @can_remove_guest()
  spec gone = @seating.wishes.size - 1
  claim never panics
  claim keeps_sleepers(self, result) and result.seating.wishes == @seating.wishes[..gone]
  claim every seat in 0..gone {
    result.seating.gifts[seat]
      == @seating.gifts[if @seating.gifts[seat] == @seating.wishes[gone] { gone } else { seat }]
  }

  last = @seating.seat_count() - 1
  var gifts = copy @seating.gifts
  gifts.swap(@holder_of_wish(last), last)
  laid(@chapter, @seating.wishes[..last], gifts[..last], @seating.asleep)
}

fn Plan.holder_of_wish(self, seat: Size) -> Size {
  @seating.gifts.find(@seating.wishes[seat]) else panic("a gift has left the table")
}

pub fn Plan.with_wish(self, seat: Size, gift: Gift) -> Plan {
  require seat < @seating.seat_count()
  spec former = @seating.wishes[seat]
  claim never panics
  claim keeps_sleepers(self, result) and result.seating.wishes.size == @seating.wishes.size
  claim every at, wish in @seating.wishes {
    result.seating.wishes[at]
      == if at == seat { gift } else if wish == gift { former } else { wish }
  }

  claim every at, held in @seating.gifts {
    result.seating.gifts[at]
      == if held == former and not @seating.wishes.has(gift) { gift } else { held }
  }

  var wishes = copy @seating.wishes, gifts = copy @seating.gifts
  if wishes.find(gift) is some(other) {
    wishes.swap(seat, other)
  } else {
    wishes[seat] = gift
    gifts[@holder_of_wish(seat)] = gift
  }

  laid(@chapter, wishes, gifts, @seating.asleep)
}

pub fn Plan.with_boxes_swapped(self, a: Size, b: Size) -> Plan {
  require a < @seating.seat_count() and b < @seating.seat_count()
  claim never panics
  claim keeps_sleepers(self, result) and result.seating.wishes == @seating.wishes
  claim every seat, gift in result.seating.gifts {
    gift == @seating.gifts[if seat == a { b } else if seat == b { a } else { seat }]
  }

  var gifts = copy @seating.gifts
  gifts.swap(a, b)
  laid(@chapter, @seating.wishes, gifts, @seating.asleep)
}

pub fn Plan.at(self, chapter: Chapter) -> Plan {
  claim never panics
  claim result.chapter == chapter and sleeps_as_marked(result, @seating.asleep)
  claim result.seating.wishes == @seating.wishes and result.seating.gifts == @seating.gifts

  laid(chapter, @seating.wishes, @seating.gifts, @seating.asleep)
}

pub fn Plan.can_nap(self, seat: Size) -> Bool { @chapter == :nap_time and @seating.is_happy(seat) }

// Puts the seat's gift to sleep or wakes it, if it can nap.
pub fn Plan.with_nap_toggled(self, seat: Size) -> Plan {
  require seat < @seating.seat_count()
  claim never panics
  claim result.chapter == @chapter
  claim result.seating.wishes == @seating.wishes and result.seating.gifts == @seating.gifts
  claim every at, was_asleep in @seating.asleep {
    (result.seating.asleep[at] != was_asleep)
      == (at == seat and @chapter == :nap_time and @seating.gifts[at] == @seating.wishes[at])
  }

  var marks = copy @seating.asleep
  marks[seat] = not marks[seat]
  laid(@chapter, @seating.wishes, @seating.gifts, marks)
}

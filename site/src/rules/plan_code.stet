// How a plan is written in an address, as in nap_time-860234-48z623. README.md gives the form, and
// people have shared it, so it mustn't change.
import ./campaign { Chapter }
import ./gifts { Gift }
import ./plan { Plan }

// A sleeper is always home, so this stands in for its digit.
const sleeper: u8 = 'z'

fn digit_for(gift: Gift) -> u8 { '0' + u8(Int(gift)) }

fn gift_for(digit: u8) -> Gift? { Gift.all.get(Int(digit) - '0') }

fn spell(gifts: [Gift], asleep: [Bool]) -> Text {
  claim result.size == gifts.size
  claim every seat, gift in gifts {
    result[seat] == if asleep.get(seat) == true { sleeper } else { digit_for(gift) }
  }

  var text = ""
  for seat, gift in gifts {
    text.push(if asleep.get(seat) == true { sleeper } else { digit_for(gift) })
  }

  text
}

pub fn code_of_plan(plan: Plan) -> Text {
  seating = plan.seating
  "{plan.chapter.name}-{spell(seating.wishes, [])}-{spell(seating.gifts, seating.asleep)}"
}

// A sleeper's gift is its guest's wish.
fn gift_at(digits: Str, seat: Size, wishes: [Gift]) -> Gift? {
  if digits[seat] == sleeper { wishes.get(seat) } else { gift_for(digits[seat]) }
}

fn gifts_in(digits: Str, wishes: [Gift]) -> List<Gift>? {
  claim (result is none) == any seat in 0..digits.size { gift_at(digits, seat, wishes) is none }
  claim if result is some(gifts) {
    gifts.size == digits.size
      and every seat, gift in gifts { gift_at(digits, seat, wishes) == gift }
  }

  var gifts = List<Gift>()
  for seat in 0..digits.size { gifts.push(try gift_at(digits, seat, wishes)) }
  gifts
}

pub fn plan_from(code: Str) -> Plan? {
  (name, some(rest)) = code.cut('-') else return none
  (wanted, some(held)) = rest.cut('-') else return none
  wishes = try gifts_in(wanted, [])
  asleep = held.bytes.map(digit => digit == sleeper)
  plan = try Plan.of(try Chapter.from_name(name), wishes, try gifts_in(held, wishes), asleep)
  if plan.seating.asleep == asleep { plan } else { none }
}

pub proof fn plan_reads_back(plan: Plan) {
  claim plan_from(code_of_plan(plan)) == plan

  seating = plan.seating
  (wanted, held) = (spell(seating.wishes, []), spell(seating.gifts, seating.asleep))
  prove gifts_in(wanted, []) == seating.wishes
  prove gifts_in(held, seating.wishes) == seating.gifts
  prove held.bytes.map(digit => digit == sleeper) == seating.asleep
  prove Plan.of(plan.chapter, seating.wishes, seating.gifts, seating.asleep) == plan
}

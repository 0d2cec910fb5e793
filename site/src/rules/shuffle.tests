import ./campaign { PartyNumber }
import ./hosted { check }
import ./model { Table, fewest_exchanges }
import ./plan { changed, plan_of_party, sketch_of }
import ./plan_code { code_of_plan, plan_from }

// The model's answer: the gifts of each arrangement that would do, and its par.
fn fitting_by_model(plan: Plan) -> Map<List<Gift>, Int> {
  seating = plan.seating
  seats = List.filled_by(seating.seat_count(), seat => Size(seat))
  nappers = seats.filter(seat => seating.asleep[seat])
  start = Table {
    wishes: seating.wishes,
    gifts: seating.gifts,
    nappers,
    is_bedtime: seating.is_bedtime,
  }

  var fewest = fewest_exchanges(start.every_seating())
  fewest.retain((gifts, _) => seats.filter(seat => gifts[seat] == seating.wishes[seat]) == nappers)
  fewest
}

test "a shuffle gives an arrangement that the model allows, and none just if there's none" (
  number: PartyNumber,
  seed: u32,
) {
  set_time_limit(120s)
  var rng = random.new(seed)
  var plan = plan_of_party(number)

  // The model is too slow for more than five awake.
  while rng.below(8) > 0 or plan.seating.asleep.count(it => not it) > 5 {
    plan = changed(plan, sketch_of(plan).random_change(edit rng))
  }

  fitting = fitting_by_model(plan)
  for par in 1..=4 {
    count = fitting.count((_, fewest) => fewest == par)
    after = shuffled(plan, par, edit rng) else {
      expect count == 0
      continue
    }

    expect fitting.get(after.seating.gifts) == par and (after != plan or count == 1)
    expect after.seating.wishes == plan.seating.wishes and after.chapter == plan.chapter
    expect after.seating.asleep == plan.seating.asleep
  }
}

fn count_fitting(plan: Plan, par: ShufflePar) -> Int {
  arrangements_with_par(plan.seating, par).count(it => has_none_home(plan.seating, it))
}

test "party 18 has no arrangement of par 4, but 38 at nap time" {
  set_time_limit(120s)
  plan = plan_of_party(18)
  expect count_fitting(plan, 4) == 0 and count_fitting(plan.at(:nap_time), 4) == 38

  var rng = random.new(1)
  after = shuffled(plan.at(:nap_time), 4, edit rng) else panic("no arrangement")
  expect check(after) is :playable(hosted) and hosted.par == 4
}

test "every arrangement that would do turns up" {
  plan = plan_from("tea_time-0251-0251") else panic("no plan")
  var rng = random.new(1), seen = Set<Text>()
  for _ in 0..200 {
    _ = seen.add(code_of_plan(shuffled(plan, 2, edit rng) else panic("none")))
  }

  expect seen.size == fitting_by_model(plan).count((_, fewest) => fewest == 2) and seen.size > 1
}

test "with nothing awake, or one gift, no arrangement would do" {
  plan = plan_from(each("bedtime-0251-zzzz", "nap_time-0251-zz5z")) else panic("no plan")
  var rng = random.new(1)
  expect shuffled(plan, each(1..=4), edit rng) is none
}

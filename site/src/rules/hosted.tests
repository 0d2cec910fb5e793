import random
import ./campaign { PartyNumber, parties }
import ./model { table_of }
import ./plan { changed, plan_of_party, sketch_of }
import ./plan_code { code_of_plan, plan_from }

fn verdict_on(code: Str) -> Verdict { check(plan_from(code) else panic("no plan")) }

test "a copy of each numbered party has its start and its par" {
  for number in 1..=parties.size {
    :playable(hosted) = check(plan_of_party(number)) else panic("it was refused")
    expect hosted.par == parties[number - 1].par
    expect hosted.party().start() == parties[number - 1].start()
  }
}

test "the first reason that's true is the one that's given" {
  expect verdict_on("tea_time-012345678-012345678") == :already_happy
  expect verdict_on("bedtime-0123-zzzz") == :already_happy
  expect verdict_on("tea_time-01234567-10234567") == :too_many_awake
  expect verdict_on("nap_time-01234567-1023456z") is :playable(_)
  expect verdict_on("bedtime-0251-z52z") == :unsolvable
}

test "a plan's par is the model's, and its code reads back" (number: PartyNumber, seed: u32) {
  set_time_limit(120s)
  var rng = random.new(seed)
  var plan = plan_of_party(number)
  for _ in 0..12 {
    plan = changed(plan, sketch_of(plan).random_change(edit rng))
  }

  expect plan_from(code_of_plan(plan)) == plan

  // The model tries everything, so it's asked to go no deeper than two exchanges.
  start = table_of(plan.seating.wishes, plan.seating.gifts, plan.sleep())
  match check(plan) {
    :playable(hosted) => for count in 0..=2 {
      expect start.can_be_won_within(count) == (count >= hosted.par)
    }
    :already_happy => expect start.is_won()
    :too_many_awake => expect plan.seating.asleep.count(it => not it) >= 8
    :unsolvable => expect not start.can_be_won_within(2)
  }
}

test "a code for no plan is refused" {
  for code in [
    "", "tea_time", "tea_time-0251", "tea_time--", "noon-0251-5120", "Tea_time-0251-5120",
    "tea_time-0251-512", "tea_time-0251-5120-", "tea_time-0251-5123", "tea_time-0251-5122",
    "tea_time-0221-2120", "tea_time-025-520", "tea_time-0123456789-1023456789", "tea_time-02ë-ë20",
    "tea_time-025:-5:20", "tea_time-025/-5/20", "tea_time-0251-z125", "bedtime-0251-0125",
    "nap_time-0251-z120", "nap_time-z251-z125", "nap_time-0251-Z125",
  ] {
    expect plan_from(code) is none
  }
}

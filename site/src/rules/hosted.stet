// Whether a plan can be played, and at what par.
import ./party { Party }
import ./plan { Plan }
import ./seating { Pair, Seating, Sleep }
import ./solver { is_dead_end, is_shortest_solution, is_solution, solve, takes_at_least }

// Only `check` makes one, so this holds of any hosted party that opens, wherever it came from.
pub type Hosted { pub readonly plan: Plan, pub readonly par: Int }
  claim @par >= 1 and @plan.seating.asleep.count_of(false) <= 7
  claim any exchanges: List<Pair> {
    exchanges.size == @par and is_shortest_solution(@plan.seating, exchanges)
  }

pub type Verdict = playable(Hosted) | already_happy | too_many_awake | unsolvable

// Each gift that's awake multiplies the seatings that a search has to try.
const max_awake = 7

pub fn has_too_many_awake(seating: Seating) -> Bool {
  claim result == (seating.asleep.count_of(false) > 7)

  seating.asleep.count(is_asleep => not is_asleep) > max_awake
}

pub fn check(plan: Plan) -> Verdict {
  spec is_happy = plan.seating.gifts == plan.seating.wishes
  spec is_crowded = plan.seating.asleep.count_of(false) > 7
  claim (result == :already_happy) == is_happy
  claim (result == :too_many_awake) == (not is_happy and is_crowded)
  claim (result == :unsolvable) == (not is_happy and not is_crowded and is_dead_end(plan.seating))
  claim if result is :playable(hosted) { hosted.plan == plan }

  if plan.seating.is_solved() { return :already_happy }
  if has_too_many_awake(plan.seating) { return :too_many_awake }
  exchanges = solve(plan.seating) else return :unsolvable
  :playable(Hosted { plan, par: exchanges.size })
}

// A plan has only one par, so every friend is given the one that its host saw.
pub proof fn checks_the_same(hosted: Hosted) {
  claim if check(hosted.plan) returns verdict { verdict == :playable(hosted) }

  seating = hosted.plan.seating
  prove not seating.is_solved() by {
    prove not is_solution(seating, []) or not takes_at_least(seating, hosted.par)
  }
}

pub const usual_title = "A party for you"

pub fn Hosted.party(self) -> Party {
  claim result.start() == @plan.seating and result.par == @par

  Party {
    title: usual_title,
    tip: @plan.chapter.summary,
    par: @par,
    wishes: @plan.seating.wishes,
    gifts: @plan.seating.gifts,
    sleep: @plan.sleep(),
  }
}

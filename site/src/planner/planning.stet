// All that a host can do to a plan. The plan itself is kept in the address, so that it outlasts a
// reload and each tab has its own.
import json { Json }
import router
import storage
import ../address { address_of, address_of_plan }
import ../rules/hosted { check }
import ../rules/invitation { Invitation }
import ../rules/plan { Plan }
import ../rules/plan_code { code_of_plan, plan_from }
import ../rules/title { title_from }
import ../your_parties

// The codes of the tables that led to this tab's plan, ending with its own.
data Trail { codes: List<Text> = [] }
Trail is Json

live trail =
  storage.slot("gifts-got-loose.plan-trail", Trail {}, area: :session, shows_notice: false)

pub fn start_planning(plan: Plan) {
  @trail.set(Trail {})
  router.push(address_of_plan(plan, ""))
}

pub helper planning(given: Plan, given_title: Str) {
  pub live plan = given
  pub live title: Text = given_title
  pub live verdict = check(@plan)

  // Back and Forward can come to another plan, for which a pick and the trail mean nothing.
  var last_pick: (Plan, Size)? = none
  pub live picked = if @last_pick is some((at, seat)) and at == @plan { seat } else { none }

  live steps: List<Text> = if @trail.value.codes.last() == code_of_plan(@plan) {
    @trail.value.codes
  } else {
    [code_of_plan(@plan)]
  }

  live earlier = if @steps.size > 1 { plan_from(@steps[@steps.size - 2]) } else { none }
  pub live can_undo = @earlier is not none

  pub fn drop_pick() { @last_pick = none }

  fn show(next: Plan, steps_to_it: List<Text>) {
    @trail.set(Trail { codes: steps_to_it })
    router.replace(address_of_plan(next, @title))
  }

  pub fn change_to(next: Plan) {
    drop_pick()
    if next != @plan { show(next, @steps + [code_of_plan(next)]) }
  }

  pub fn undo() {
    drop_pick()
    if @earlier is some(before) { show(before, @steps[..@steps.size - 1]) }
  }

  // A second guest swaps boxes with the first, and the same one again takes the pick back.
  pub fn pick(seat: Size) {
    match @picked {
      some(first) => change_to(@plan.with_boxes_swapped(first, seat))
      none => @last_pick = (@plan, seat)
    }
  }

  pub fn rename(typed: Str) { router.replace(address_of_plan(@plan, title_from(typed))) }

  pub fn play() {
    :playable(hosted) = @verdict else return
    invitation = Invitation.hosted(hosted)
    your_parties.add(invitation, @title)
    router.push(address_of(invitation.code(), title: @title))
  }
}

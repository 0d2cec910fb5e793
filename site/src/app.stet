// The page shows the party or the plan that its address asks for, or else the first party that
// isn't solved yet.
import router
import ./address { exchanges_asked_for, party_asked_for, plan_asked_for, title_asked_for }
import ./bad_address
import ./best_stars
import ./planner/planner { Planner }
import ./room { Room }
import ./rules/invitation { Invitation }
import ./share { BrowserCopier, Copier }
import ./sound { BrowserSpeaker, Speaker }

with Speaker = BrowserSpeaker {}
with Copier = BrowserCopier {}

view Page() {
  // This is a var so that solving the party doesn't whisk it away.
  var usual = Invitation.numbered(best_stars.progress.first_unsolved() else 1)
  live asked_for = party_asked_for()
  live planned = plan_asked_for()
  live invitation = @asked_for else @usual
  live title = title_asked_for() else ""

  // This comes first, so that it doesn't forget what's wrong with the new address.
  task forget_faults_on_leaving {
    restart on @invitation, @planned is none

    bad_address.forget()
  }

  // Otherwise the address would give a friend some other party.
  task put_party_in_address {
    run while @asked_for is none and @planned is none

    // The plain front page asks for no party, so it has nothing to explain.
    bad_address.note(
      :no_party,
      router.query("party") is not none or router.query("plan") is not none,
    )
    router.replace("?party={@usual.code()}")
  }

  if @planned is some(plan) {
    <Planner plan={plan} title={@title}/>
  } else {
    <Room
      key={@invitation.code()}
      invitation={@invitation}
      title={if @invitation is :hosted(_) { @title } else { "" }}
      shared={if @asked_for is none { none } else { exchanges_asked_for() }}
    />
  }
}

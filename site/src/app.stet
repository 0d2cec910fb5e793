// The page shows the party or the plan that its address asks for, or else the first party that
// isn't solved yet.
import router
import ./address { PartyRequest, address_of, asks_for_anything, party_asked_for, plan_asked_for }
import ./bad_address
import ./best_stars
import ./planner/planner { Planner }
import ./room { Room }
import ./rules/invitation { Invitation }
import ./share { BrowserCopier, Copier }
import ./sound { BrowserSpeaker, Speaker }

with Speaker = BrowserSpeaker {}
with Copier = BrowserCopier {}

view Page() {
  // This is a var so that solving the party doesn't whisk it away.
  var usual = Invitation.numbered(best_stars.progress.first_unsolved() else 1)
  live asked_for = party_asked_for()
  live planned = plan_asked_for()
  live party = @asked_for else PartyRequest { invitation: @usual }

  // This comes first, so that it doesn't forget what's wrong with the new address.
  task forget_faults_on_leaving {
    restart on @party.invitation, @planned is none

    bad_address.forget()
  }

  // Otherwise the address would give a friend some other party.
  task put_party_in_address {
    run while @asked_for is none and @planned is none

    bad_address.note(:no_party, asks_for_anything())
    router.replace(address_of(@usual.code()))
  }

  if @planned is some(request) {
    <Planner plan={request.plan} title={request.title}/>
  } else {
    <Room
      key={@party.invitation.code()}
      invitation={@party.invitation}
      title={@party.title}
      shared={@party.shared}
    />
  }
}

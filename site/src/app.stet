// The page shows the party that its address asks for, or else the first that isn't solved yet.
import router
import ./room { Room }
import ./rules/invitation { Invitation }
import ./saved

view Page() {
  // This is a var so that solving the party doesn't whisk it away.
  var usual = Invitation.numbered(saved.progress.first_unsolved() else 1)
  live invitation = Invitation.from_code(router.query("party") else "") else @usual

  <Room key={@invitation.code()} invitation={@invitation}/>
}

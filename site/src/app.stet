// The page: its top bar, the party that the address asks for, and the dialogs.
import icons { Icon }
import router
import ./dialogs/party_list { PartyList }
import ./room { Room }
import ./rules/invitation { Invitation }
import ./saved

view Page() {
  // This is a var so that solving the party doesn't whisk it away.
  var usual = Invitation.numbered(saved.progress.first_unsolved() else 1)
  var is_listing = false
  live invitation = Invitation.from_code(router.query("party") else "") else @usual
  live party = @invitation.party()

  <div class="room light {@invitation.chapter().name}">
    <header class="top-bar">
      <h1>"The Gifts Got Loose"</h1>
      <button class="on-wall" aria-label="Parties" on.click={@is_listing = true}>
        <Icon name={icons.party_popper}/><span class="wide-only">"Parties"</span>
      </button>
    </header>
    <Room key={@invitation.code()} invitation={@invitation} party={@party}/>
    if @is_listing {
      <PartyList current={@invitation} on.close={@is_listing = false}/>
    }
  </div>
}

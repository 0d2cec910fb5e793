// Copies the address of a party or a game, or else shows it to be copied by hand.
import browser
import icons { Icon }
import widgets/toasts
import ./address { address_of, address_of_game }
import ./dialogs/frame { Frame }
import ./rules/invitation { Invitation }

// This is a port so that a test can have the browser refuse.
pub port Copier {
  write(text: Str) within 10s -> copied | refused
}

pub data BrowserCopier {}

pub BrowserCopier is Copier {
  fn write(self, text: Str) -> Copier.write {
    if await Clipboard.write(text) { :copied } else { :refused }
  }
}

pub view Share(invitation: Invitation, title: Str) {
  <CopyButton address={address_of(invitation.code(), title: title)} heading="Share this party">
    <Icon name={icons.share_2}/>"Share"
  </CopyButton>
}

// The game's code is none while there's nothing to share.
pub view ShareGame(invitation: Invitation, title: Str, game: Text?) {
  <CopyButton
    address={game.map(it => address_of_game(invitation.code(), title, it))}
    heading="Share this game"
    class="share-game"
  >
    <Icon name={icons.send}/>"Share my game"
  </CopyButton>
}

view CopyButton(address: Href?, heading: Str, children: view(), ...button) {
  var uncopied: Text? = none

  action share() {
    restart if running

    link = "{window.origin}{window.location.pathname}{address else return}"
    if await Copier.write(link) == :copied {
      toasts.show("The address is copied.", kind: :success, duration: 4s)
    } else {
      @uncopied = link
    }
  }

  <button class="on-wall share" disabled={address is none} on.click={share()} ...>
    children()
  </button>
  if @uncopied is some(link) {
    <Frame title={heading} on.close={@uncopied = none}>
      <label>
        "This browser wouldn’t copy the address, so select it and copy it yourself."
        <textarea readonly autofocus value={link} on.mount={element.select()}></textarea>
      </label>
    </Frame>
  }
}

// Copies a party's address, or else shows it to be copied by hand.
import browser
import icons { Icon }
import widgets/toasts
import ./address { address_of }
import ./dialogs/frame { Frame }
import ./rules/invitation { Invitation }

// This is a port so that a test can have the browser refuse.
pub port Copier {
  write(text: Str) within 10s -> copied | refused
}

pub data BrowserCopier {}

pub BrowserCopier is Copier {
  fn write(self, text: Str) -> Copier.write {
    if await Clipboard.write(text) { :copied } else { :refused }
  }
}

pub view Share(invitation: Invitation, title: Str) {
  var uncopied: Text? = none

  action share() {
    restart if running

    link = "{window.origin}{window.location.pathname}{address_of(invitation.code(), title)}"
    if await Copier.write(link) == :copied {
      toasts.show("The address is copied.", kind: :success, duration: 4s)
    } else {
      @uncopied = link
    }
  }

  <button class="on-wall share" on.click={share()}><Icon name={icons.share_2}/>"Share"</button>
  if @uncopied is some(link) {
    <Frame title="Share this party" on.close={@uncopied = none}>
      <label>
        "This browser wouldn’t copy the address, so select it and copy it yourself."
        <textarea readonly autofocus value={link} on.mount={element.select()}></textarea>
      </label>
    </Frame>
  }
}

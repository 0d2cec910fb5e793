// Where the best stars that were earned at each kind of party are kept.
import storage
import ./rules/invitation { Invitation }
import ./rules/party { Stars }
import ./rules/progress { Progress }
import ./your_parties

live progress_slot = storage.slot("gifts-got-loose.progress", Progress())

// The stars of the numbered and daily parties.
pub live progress = @progress_slot.value

pub fn record(invitation: Invitation, title: Str, stars: Stars) {
  code = invitation.code()
  match invitation {
    :numbered(_) | :daily(_) => @progress_slot.change(it => it.record(code, stars))
    // These go with the party's entry, so that Remove forgets them.
    :hosted(_) => your_parties.add(invitation, title, stars: stars)
    // Surprise parties never run out, and no list shows their stars.
    :surprise(_, _) => {}
  }
}

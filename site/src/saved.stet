// What the browser remembers from one visit to the next.
import storage
import ./rules/invitation { Invitation }
import ./rules/party { Stars }
import ./rules/progress { Progress }

live progress_slot = storage.slot("gifts-got-loose.progress", Progress())

pub live progress = @progress_slot.value

pub fn record_stars(invitation: Invitation, stars: Stars) {
  // Surprise parties never run out, and no list shows their stars. A hosted party's are kept with
  // its entry in Your parties.
  if invitation is :surprise(_, _) | :hosted(_) { return }

  code = invitation.code()
  @progress_slot.change(it => it.record(code, stars))
}

// The hosted parties that the player has played.
import json { Json }
import ./drawer { Drawer, Filed, Played, turn_after }
import ./rules/invitation { Invitation }
import ./rules/party { Stars }

pub const key_prefix = "gifts-got-loose.yours."

// The par is kept to save solving every party for the list, and no game goes by it.
pub data Entry { turn: Int, title: Text, par: Int, stars: Stars }
Entry is Json { is_saved = true }

Entry is Played {
  fn played_at(self) -> Int { @turn }
}

const entries = Drawer<Entry> { prefix: key_prefix }

// An entry that couldn't be saved is listed for as long as the page lasts.
fn readable() -> List<Filed<Entry>> {
  entries.in_order(entries.codes()).filter(it => it.record is not none)
}

// Their invitations' codes and their entries, most recently played first.
pub fn listed() -> List<(Text, Entry)> {
  readable().reversed().filter_map(it => (it.code, try it.record))
}

// Puts a hosted party at the top of the list, and keeps the better of these stars and its own.
pub fn add(invitation: Invitation, title: Str, stars: Stars = 0) {
  :hosted(hosted) = invitation else return
  code = invitation.code()
  entry = Entry {
    turn: turn_after(readable()),
    title,
    par: hosted.par,
    stars: max(stars, entries.get(code)?.stars else 0),
  }

  entries.set(code, entry)
}

// The same, but only for a party that's listed already.
pub fn move_to_top(invitation: Invitation, title: Str) {
  if entries.get(invitation.code()) is not none { add(invitation, title) }
}

pub fn remove(code: Str) { entries.set(code, none) }

// The hosted parties that the player has played. Each has a key of its own, so no tab writes over
// another's entry, and damage to one costs nothing else.
import json { Json }
import ./rules/invitation { Invitation }
import ./rules/party { Stars }
import ./shelf

pub const key_prefix = "gifts-got-loose.yours."

// The one that was played later has the higher turn. The par is kept to save solving every party
// for the list, and no game goes by it.
pub data Entry { turn: Int, title: Text, par: Int, stars: Stars }
Entry is Json { is_saved = true }

fn entry_for(code: Str) -> Entry? { json.try_decode<Entry>(try shelf.get("{key_prefix}{code}")) }

// Their invitations' codes and their entries, most recently played first.
pub fn listed() -> List<(Text, Entry)> {
  var entries = List<(Text, Entry)>()
  for key in shelf.keys() {
    code = key.strip_prefix(key_prefix) else continue
    if entry_for(code) is some(entry) { entries.push((code, entry)) }
  }

  entries.sorted_by(((_, entry)) => entry.turn).reversed()
}

// Puts a hosted party at the top of the list, and keeps the better of these stars and its own.
pub fn add(invitation: Invitation, title: Str, stars: Stars = 0) {
  :hosted(hosted) = invitation else return
  code = invitation.code()
  latest = listed().first()?.1.turn else 0
  entry = Entry {
    turn: latest.checked_add(1) else latest,
    title,
    par: hosted.par,
    stars: max(stars, entry_for(code)?.stars else 0),
  }

  shelf.set("{key_prefix}{code}", json.encode(entry))
}

// The same, but only for a party that's listed already.
pub fn move_to_top(invitation: Invitation, title: Str) {
  if entry_for(invitation.code()) is not none { add(invitation, title) }
}

pub fn remove(code: Str) { shelf.set("{key_prefix}{code}", none) }

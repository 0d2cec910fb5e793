// The unfinished games that the browser keeps. Each party's has a key of its own, so no tab writes
// over another party's game, and damage to one costs nothing else.
import json
import ./rules/attempt { Attempt }
import ./rules/invitation { Invitation }
import ./rules/seating { Seating }
import ./rules/transcript { Transcript, resume, transcript_of }

const key_prefix = "gifts-got-loose.game."

fn key_for(invitation: Invitation) -> Text { "{key_prefix}{invitation.code()}" }

fn kept_under(key: Str) -> Transcript? { json.try_decode<Transcript>(try Storage.get(:local, key)) }

// The game that was left at this party, or else a new one.
pub fn open(invitation: Invitation, start: Seating) -> Attempt {
  transcript = kept_under(key_for(invitation)) else return Attempt(start)
  resume(start, transcript) else Attempt(start)
}

// This takes the place of any game that another tab has kept at the party. If a hint was taken in
// that one, it's charged to this, or a second tab would make hints free.
pub fn keep(invitation: Invitation, edit attempt: Attempt) {
  key = key_for(invitation)
  if not attempt.was_hinted and kept_under(key) is some(kept) and kept.was_hinted {
    if resume(attempt.start, kept) is not none { attempt.charge_for_hint() }
  }

  if attempt.is_won() or (attempt.exchanges.is_empty() and not attempt.was_hinted) {
    _ = Storage.set(:local, key, none)
    return
  }

  _ = Storage.set(:local, key, json.encode(transcript_of(attempt)))
}

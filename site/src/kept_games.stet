// The unfinished games that the browser keeps, one for each party.
import json { Json }
import ./drawer { Drawer, Filed, Played, turn_after }
import ./rules/attempt { Attempt }
import ./rules/invitation { Invitation, party_number_in }
import ./rules/seating { Seating }
import ./rules/transcript { Transcript, resume, transcript_of }

// The numbered parties' games are all kept. Daily, surprise and hosted parties never run out, so
// only this many of theirs are.
const max_other_games = 20

data Kept { turn: Int, game: Transcript }
Kept is Json { is_saved = true }

Kept is Played {
  fn played_at(self) -> Int { @turn }
}

const games = Drawer<Kept> { prefix: "gifts-got-loose.game." }

pub fn key_for(invitation: Invitation) -> Text { games.key_for(invitation.code()) }

// The game that was left at this party, or else a new one.
pub fn open(invitation: Invitation, start: Seating) -> Attempt {
  kept = games.get(invitation.code()) else return Attempt(start)
  resume(start, kept.game) else Attempt(start)
}

// The same game, but only if it has a hint's cost. That saves playing it through at every move.
pub fn open_if_hinted(invitation: Invitation, start: Seating) -> Attempt? {
  kept = try games.get(invitation.code())
  if kept.game.was_hinted { resume(start, kept.game) } else { none }
}

// None if the game is won, or there's nothing in it to come back to.
pub fn worth_keeping(attempt: Attempt) -> Transcript? {
  is_empty = attempt.exchanges.is_empty() and not attempt.was_hinted
  if attempt.is_won() or is_empty { none } else { transcript_of(attempt) }
}

// This takes the place of any game that was kept at the party, and none just removes that. It's
// given only a transcript, since passing a var's whole Attempt here is slow for a long game.
pub fn keep(invitation: Invitation, take transcript: Transcript?) {
  code = invitation.code()
  game = transcript else {
    games.set(code, none)
    return
  }

  rivals = rivals_of(code)
  if games.set(code, Kept { turn: turn_after(rivals), game }) { make_room_among(rivals) }
}

// The games that compete with this party's for room, from the earliest played. One that couldn't be
// saved takes up no room in the browser, so it neither pushes out another nor is pushed out.
fn rivals_of(code: Str) -> List<Filed<Kept>> {
  if party_number_in(code) is not none { return [] }
  games.in_order(
    games.saved_codes().filter(other => other != code and party_number_in(other) is none)
  )
}

fn make_room_among(rivals: [Filed<Kept>]) {
  for oldest in rivals[..max(rivals.size + 1 - max_other_games, 0)] { games.set(oldest.code, none) }
}

// The unfinished games that the browser keeps. Each party's has a key of its own, so no tab writes
// over another party's game, and damage to one costs nothing else.
import json { Json }
import ./rules/attempt { Attempt }
import ./rules/campaign { PartyNumber }
import ./rules/invitation { Invitation }
import ./rules/seating { Seating }
import ./rules/transcript { Transcript, resume, transcript_of }
import ./shelf

const key_prefix = "gifts-got-loose.game."

// The numbered parties' games are all kept. Daily, surprise and hosted parties never run out, so
// only this many of theirs are.
const max_other_games = 20

// Of two such games, the one that was played later has the higher turn. The clock wouldn't do,
// since it can be put back.
data Kept { turn: Int, game: Transcript }
Kept is Json { is_saved = true }

pub fn key_for(invitation: Invitation) -> Text { "{key_prefix}{invitation.code()}" }

fn kept_under(key: Str) -> Kept? { json.try_decode<Kept>(try shelf.get(key)) }

// None removes the game. Returns false if the browser wouldn't save the change.
fn save(key: Str, kept: Kept?) -> ignorable Bool { shelf.set(key, kept.map(it => json.encode(it))) }

// The game that was left at this party, or else a new one.
pub fn open(invitation: Invitation, start: Seating) -> Attempt {
  kept = kept_under(key_for(invitation)) else return Attempt(start)
  resume(start, kept.game) else Attempt(start)
}

// The same game, but only if it has a hint's cost. That saves playing it through at every move.
pub fn open_if_hinted(invitation: Invitation, start: Seating) -> Attempt? {
  kept = try kept_under(key_for(invitation))
  if kept.game.was_hinted { resume(start, kept.game) } else { none }
}

// This takes the place of any game that was kept at the party.
pub fn keep(invitation: Invitation, attempt: Attempt) {
  key = key_for(invitation)
  if attempt.is_won() or (attempt.exchanges.is_empty() and not attempt.was_hinted) {
    save(key, none)
    return
  }

  rivals: List<(Int, Text)> = if invitation is :numbered(_) { [] } else { other_games_besides(key) }
  latest = rivals.last()?.0 else 0
  turn = latest.checked_add(1) else latest
  if not save(key, Kept { turn, game: transcript_of(attempt) }) { return }
  for (_, oldest) in rivals[..max(rivals.size + 1 - max_other_games, 0)] { save(oldest, none) }
}

// Invitation.from_code would solve every hosted party that has a game.
fn is_numbered(code: Str) -> Bool {
  code.to_int() is some(number) and PartyNumber.of(number) is not none
}

// Their turns and keys, from the earliest played. Any that can't be read come first.
fn other_games_besides(key: Str) -> List<(Int, Text)> {
  var games = List<(Int, Text)>()
  for other in Storage.keys(:local) {
    code = other.strip_prefix(key_prefix) else continue
    if other == key or is_numbered(code) { continue }
    games.push((kept_under(other)?.turn else 0, other))
  }

  games.sorted()
}

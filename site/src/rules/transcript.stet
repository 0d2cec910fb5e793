// What's written down of a game, so that it can be picked up later. There's no seating in it, since
// that's played out again from the party's start.
import json { Json }
import ./attempt { Attempt, seating_after }
import ./seating { Pair, Seating }

pub data Transcript { exchanges: List<Pair>, made_count: Size, was_hinted: Bool }
pub Transcript is Json

pub fn transcript_of(attempt: Attempt) -> Transcript {
  Transcript {
    exchanges: attempt.exchanges,
    made_count: attempt.made_count,
    was_hinted: attempt.was_hinted,
  }
}

// Whether it keeps the rules, even where only Redo would go, and stops short of a win.
spec fn can_go_on(start: Seating, transcript: Transcript) -> Bool {
  transcript.made_count <= transcript.exchanges.size
    and seating_after(start, transcript.exchanges) is not none
    and seating_after(start, transcript.exchanges[..transcript.made_count]) is some(seating)
    and not seating.is_solved()
}

pub fn resume(start: Seating, transcript: Transcript) -> Attempt? {
  claim (result is not none) == can_go_on(start, transcript)
  claim if result is some(attempt) {
    attempt.start == start and transcript_of(attempt) == transcript
  }

  if transcript.made_count > transcript.exchanges.size { return none }
  var attempt = Attempt(start)
  if transcript.was_hinted { attempt.charge_for_hint() }
  for at, pair in transcript.exchanges {
    invariant attempt.start == start and attempt.exchanges == transcript.exchanges[..at]
    invariant attempt.made_count == at and attempt.was_hinted == transcript.was_hinted

    if attempt.is_won() or not attempt.round().seating.allows(pair) {
      proof stays_broken(start, transcript.exchanges, at + 1)
      return none
    }

    attempt.play(pair)
  }

  // Every exchange has now been played, including those that are about to be undone.
  prove seating_after(start, transcript.exchanges) == attempt.round().seating
  while attempt.made_count > transcript.made_count { attempt.undo() }
  if attempt.is_won() { none } else { attempt }
}

// No later exchange makes up for one that broke the rules.
proof fn stays_broken(start: Seating, exchanges: [Pair], count: Size) {
  require count <= exchanges.size and seating_after(start, exchanges[..count]) is none
  claim seating_after(start, exchanges) is none

  if count < exchanges.size { stays_broken(start, exchanges[..exchanges.size - 1], count) }
}

// An unfinished game comes back as it was left, and a won one doesn't come back.
pub proof fn comes_back_as_left(left: Attempt) {
  claim match resume(left.start, transcript_of(left)) {
    some(back) => {
      not left.is_won()
        and back.round().seating == left.round().seating
        and back.exchanges == left.exchanges
        and back.made_count == left.made_count
        and back.was_hinted == left.was_hinted
    }
    none => left.is_won()
  }
}

// The most stars that the player has earned at each party.
import json { Json }
import ./campaign { PartyNumber, parties }
import ./invitation { Invitation }
import ./party { Stars }

// The keys are invitations' codes.
pub type Progress { stars: Map<Text, Stars> = Map() }
pub Progress is Json

pub fn Progress.new() -> Progress {
  claim every code: Text { result.stars_at(code) == 0 }

  Progress {}
}

pub fn Progress.stars_at(self, code: Str) -> Stars { @stars.get(code) else 0 }

pub fn Progress.record(edit self, code: Str, stars: Stars) {
  claim @stars_at(code) == max(stars, old @stars_at(code))

  // No result, however poor, takes a star away from any party.
  claim every other, earned in old @stars { @stars_at(other) >= earned }

  // Stars go only to the party that was played.
  claim every other: Text { other == code or @stars_at(other) == old @stars_at(other) }

  if stars > @stars_at(code) { @stars[code] = stars }
}

pub fn Progress.stars_for_number(self, number: PartyNumber) -> Stars {
  claim result == @stars_at("{number}")

  @stars_at(Invitation.numbered(number).code())
}

pub fn Progress.campaign_stars(self) -> Int {
  claim result == range_list(1, parties.size + 1).sum(number => @stars_at("{number}"))

  var total = 0
  for number in 1..=parties.size { total += @stars_for_number(number) }
  total
}

pub fn Progress.first_unsolved(self) -> PartyNumber? {
  claim if result is some(number) { @stars_for_number(number) == 0 }
  claim every number in 1..(result else (parties.size + 1)) { @stars_for_number(number) > 0 }

  for number in 1..=parties.size {
    if @stars_for_number(number) == 0 { return number }
  }

  none
}

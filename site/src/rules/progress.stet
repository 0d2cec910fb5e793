// The most stars that the player has earned at each party.
import json { Json }
import ./campaign { PartyNumber, parties }
import ./invitation { Invitation }
import ./party { Stars }

// The keys are invitations' codes.
pub type Progress { stars: Map<Text, Stars> = Map() }
pub Progress is Json

pub fn Progress.new() -> Progress { Progress {} }

pub fn Progress.stars_at(self, code: Str) -> Stars { @stars.get(code) else 0 }

pub fn Progress.record(edit self, code: Str, stars: Stars) {
  claim @stars_at(code) == max(stars, old @stars_at(code))

  // No result, however poor, takes a star away from any party.
  claim every other, earned in old @stars { @stars_at(other) >= earned }

  if stars > @stars_at(code) { @stars[code] = stars }
}

pub fn Progress.stars_for_number(self, number: PartyNumber) -> Stars {
  @stars_at(Invitation.numbered(number).code())
}

pub fn Progress.campaign_stars(self) -> Int {
  var total = 0
  for number in 1..=parties.size { total += @stars_for_number(number) }
  total
}

pub fn Progress.first_unsolved(self) -> PartyNumber? {
  for number in 1..=parties.size {
    if @stars_for_number(number) == 0 { return number }
  }

  none
}

// Ways to get to a party that depend on the day or on luck.
import locale
import router
import ./address { address_of }
import ./rules/campaign { Chapter }
import ./rules/invitation { Invitation, seed_count }

pub fn party_of_the_day() -> Invitation {
  :daily(locale.local_date(Clock.now()) else panic("the clock is outside the calendar"))
}

pub fn go_to_surprise(chapter: Chapter) {
  router.push(address_of(Invitation.surprise(chapter, Random.below(seed_count)).code()))
}

// Which party to play, and how that's written in the page's address.
import time { Date }
import ./campaign { Chapter, PartyNumber, chapter_of, parties }
import ./hosted { Hosted, check, checks_the_same }
import ./party { Party }
import ./plan { Plan }
import ./plan_code { code_of_plan, plan_from, plan_reads_back }
import ./seating { Pair }
import ./solver { is_shortest_solution }
import ./surprise { make_up }

pub const seed_count = 1_000_000

const hosted_prefix = "hosted-"

pub type Seed = Int where 0 <= it < seed_count
pub type Invitation = numbered(PartyNumber) | daily(Date) | surprise(Chapter, Seed) | hosted(Hosted)

pub fn Invitation.code(self) -> Text {
  match self {
    :numbered(number) => "{number}"
    :daily(date) => "{date}"
    :surprise(chapter, seed) => "{chapter.name}-{seed}"
    :hosted(hosted) => "{hosted_prefix}{code_of_plan(hosted.plan)}"
  }
}

pub fn party_number_in(code: Str) -> PartyNumber? { PartyNumber.of(try code.to_int()) }

// The plan may have no par, and then the code names no party.
pub fn hosted_plan_in(code: Str) -> Plan? { plan_from(try code.strip_prefix(hosted_prefix)) }

// A hosted party has to be solved before it's let in, so this can take a moment. The two functions
// above are quick enough for a whole list of codes.
pub fn Invitation.from_code(code: Str) -> Invitation? {
  if code.starts_with(hosted_prefix) {
    :playable(hosted) = check(try hosted_plan_in(code)) else return none
    return :hosted(hosted)
  }

  if Date.parse(code) is some(date) { return :daily(date) }
  if code.cut('-') is (name, some(seed)) {
    return :surprise(try Chapter.from_name(name), try Seed.of(try seed.to_int()))
  }

  :numbered(try party_number_in(code))
}

// So no two parties share an address, or the stars that are saved under it.
pub proof fn reads_back(invitation: Invitation) {
  claim invitation is :hosted(_) or Invitation.from_code(invitation.code()) == invitation

  // That the search for a hosted party's par finishes is only tested.
  claim if Invitation.from_code(invitation.code()) returns back { back == invitation }

  if invitation is :hosted(hosted) {
    plan_reads_back(hosted.plan)
    checks_the_same(hosted)
  }
}

// The daily party takes each chapter's rules in turn.
pub fn Invitation.chapter(self) -> Chapter {
  match self {
    :numbered(number) => chapter_of(number)
    :daily(date) => Chapter.all[Int(date.day_number()).floor_mod(Chapter.all.size)]
    :surprise(chapter, _) => chapter
    :hosted(hosted) => hosted.plan.chapter
  }
}

pub fn Invitation.party(self) -> Party {
  // The numbered parties are few enough for a test to try them all.
  claim self is :numbered(_) | :hosted(_) or result.has_true_par()
  claim self is not :hosted(_) or any exchanges: List<Pair> {
    exchanges.size == result.par and is_shortest_solution(result.start(), exchanges)
  }

  claim if self is :hosted(hosted) { result.start() == hosted.plan.seating }

  // A party that's dealt is never won already, or in one exchange.
  claim self is :numbered(_) | :hosted(_) or result.par >= 2

  // Its gifts nod off just if its caption says that it's bedtime.
  claim self is :numbered(_) or result.start().is_bedtime == (@chapter() == :bedtime)

  match self {
    :numbered(number) => parties[number - 1]
    // From 1970 on, no surprise party has a seed this large, so none gives a daily one away.
    :daily(date) => make_up("Party of the day", @chapter(), seed_count + date.day_number())
    :surprise(chapter, seed) => make_up("Surprise party", chapter, seed)
    :hosted(hosted) => hosted.party()
  }
}

pub fn Invitation.caption(self) -> Text {
  detail = match self {
    :numbered(number) => "Party {number} of {parties.size}"
    :daily(date) => "{date.day} {time.month_names[date.month - 1]} {date.year}"
    :surprise(_, seed) => "No. {seed}"
    :hosted(_) => "Hosted party"
  }

  "{@chapter().title} · {detail}"
}

test "an invitation reads back from its code" (invitation: Invitation) {
  expect Invitation.from_code(invitation.code()) == invitation
}

// No hosted party is ever generated for the test above.
test "a hosted party's invitation reads back from its code" {
  code = each(
    "hosted-tea_time-1850-5180",
    "hosted-nap_time-860234-48z623",
    "hosted-bedtime-069327184-128z0976z",
  )
  expect Invitation.from_code(code)?.code() == code
}

test "a code for no party is refused" {
  for code in [
    "", "0", "19", "-1", "two", "99999999999999999999", "2027-02-30", "bedtime-", "noon-4",
  ] {
    expect Invitation.from_code(code) is none
  }
}

// Which party to play, and how that's written in the page's address.
import time { Date }
import ./campaign { Chapter, PartyNumber, chapter_of, parties }
import ./party { Party }
import ./surprise { make_up }

pub const seed_count = 1_000_000

pub type Seed = Int where 0 <= it < seed_count
pub type Invitation = numbered(PartyNumber) | daily(Date) | surprise(Chapter, Seed)

pub fn Invitation.code(self) -> Text {
  match self {
    :numbered(number) => "{number}"
    :daily(date) => "{date}"
    :surprise(chapter, seed) => "{chapter.name}-{seed}"
  }
}

pub fn Invitation.from_code(code: Str) -> Invitation? {
  if Date.parse(code) is some(date) { return :daily(date) }
  if code.cut('-') is (name, some(seed)) {
    return :surprise(try Chapter.from_name(name), try Seed.of(try seed.to_int()))
  }

  :numbered(try PartyNumber.of(try code.to_int()))
}

// So no two parties share an address, or the stars that are saved under it.
pub proof fn reads_back(invitation: Invitation) {
  claim Invitation.from_code(invitation.code()) == invitation
}

// The daily party takes each chapter's rules in turn.
pub fn Invitation.chapter(self) -> Chapter {
  match self {
    :numbered(number) => chapter_of(number)
    :daily(date) => Chapter.all[Int(date.day_number()).floor_mod(Chapter.all.size)]
    :surprise(chapter, _) => chapter
  }
}

pub fn Invitation.party(self) -> Party {
  // The numbered parties are few enough for a test to try them all.
  claim self is :numbered(_) or result.has_true_par()

  // A party that's dealt is never won already, or in one exchange.
  claim self is :numbered(_) or result.par >= 2

  // Its gifts nod off just if its caption says that it's bedtime.
  claim self is :numbered(_) or result.start().is_bedtime == (@chapter() == :bedtime)

  match self {
    :numbered(number) => parties[number - 1]
    // From 1970 on, no surprise party has a seed this large, so none gives a daily one away.
    :daily(date) => make_up("Party of the day", @chapter(), seed_count + date.day_number())
    :surprise(chapter, seed) => make_up("Surprise party", chapter, seed)
  }
}

pub fn Invitation.caption(self) -> Text {
  detail = match self {
    :numbered(number) => "Party {number} of {parties.size}"
    :daily(date) => "{date.day} {time.month_names[date.month - 1]} {date.year}"
    :surprise(_, seed) => "No. {seed}"
  }

  "{@chapter().title} · {detail}"
}

test "an invitation reads back from its code" (invitation: Invitation) {
  expect Invitation.from_code(invitation.code()) == invitation
}

test "a code for no party is refused" {
  for code in [
    "", "0", "19", "-1", "two", "99999999999999999999", "2027-02-30", "bedtime-", "noon-4",
  ] {
    expect Invitation.from_code(code) is none
  }
}

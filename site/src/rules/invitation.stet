// Which party to play, and how that's written in the page's address.
import ./campaign { PartyNumber, chapter_of, parties }
import ./party { Party }

pub type Invitation = numbered(PartyNumber)

pub fn Invitation.code(self) -> Text {
  match self {
    :numbered(number) => "{number}"
  }
}

pub fn Invitation.from_code(code: Str) -> Invitation? {
  :numbered(try PartyNumber.of(try code.to_int()))
}

pub fn Invitation.party(self) -> Party {
  match self {
    :numbered(number) => parties[number - 1]
  }
}

pub fn Invitation.caption(self) -> Text {
  match self {
    :numbered(number) => "{chapter_of(number).title} · Party {number} of {parties.size}"
  }
}

test "an invitation reads back from its code" (invitation: Invitation) {
  expect Invitation.from_code(invitation.code()) == invitation
}

test "a code for no party is refused" {
  for code in ["", "0", "19", "-1", "two", "99999999999999999999"] {
    expect Invitation.from_code(code) is none
  }
}

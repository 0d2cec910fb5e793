// People have shared these addresses, and have stars saved under them. If a test here fails, a
// change has given an old address a new party. Undo that, and give the new parties addresses of
// their own.
import codec
import sha256

// All that decides how a party plays. Sleepers have a star after their names.
fn description(party: Party) -> Text {
  start = party.start()
  held = List.filled_by(start.seat_count(), seat => {
    "{start.gifts[seat].name}{if start.asleep[seat] { "*" } else { "" }}"
  })

  wishes = start.wishes.map(gift => "{gift.name}")
  rule = if start.is_bedtime { " at bedtime" } else { "" }
  "{held.join(" ")} to {wishes.join(" ")} in {party.par}{rule}"
}

fn party_at(code: Str) -> Text {
  invitation = Invitation.from_code(code) else panic("no such party")
  description(invitation.party())
}

test "a surprise party's address still gives the party that it first did" {
  expect party_at("tea_time-0")
    == "robot tortoise mouse duckling hare to tortoise duckling hare robot mouse in 2"
  expect party_at("nap_time-42")
    == "duckling* robot puppy mouse kitten racer train* to duckling puppy mouse racer robot kitten train in 2"
  expect party_at("bedtime-999999")
    == "tortoise* train duckling robot kitten teeth hare to tortoise robot kitten hare train duckling teeth in 3 at bedtime"
}

test "a date still gives the party that it first did" {
  expect party_at("2027-01-08")
    == "kitten racer robot teeth mouse to racer mouse kitten robot teeth in 2"
  expect party_at("2027-01-09")
    == "tortoise teeth train mouse* puppy* hare duckling to duckling hare tortoise mouse puppy teeth train in 2"
  expect party_at("2027-01-10")
    == "puppy teeth mouse robot train hare* duckling to robot train teeth puppy duckling hare mouse in 3 at bedtime"
  expect party_at("2028-02-29")
    == "hare tortoise kitten mouse teeth to kitten mouse teeth tortoise hare in 2"
  expect party_at("9999-12-31")
    == "mouse teeth puppy train tortoise to puppy mouse train tortoise teeth in 2"
}

test "a hosted party's address still gives the party that it first did" {
  expect party_at("hosted-tea_time-1850-5180")
    == "mouse robot hare tortoise to robot hare mouse tortoise in 2"
  expect party_at("hosted-nap_time-860234-48z623")
    == "kitten hare tortoise* puppy duckling teeth to hare puppy tortoise duckling teeth kitten in 1"
  expect party_at("hosted-bedtime-069327184-128z0976z")
    == "robot duckling hare teeth* tortoise racer train puppy kitten* to tortoise puppy racer teeth duckling train robot hare kitten in 3 at bedtime"
}

// A change to which deals are thrown away may alter only one party in dozens, so many are pinned.
fn digest_of(codes: [Text]) -> Text {
  parties_given = codes.map(code => party_at(code))
  codec.hex(sha256.sha256(parties_given.join("\n"))[..8])
}

test "the first hundred surprise parties of each chapter haven't changed" {
  set_time_limit(120s)
  expect digest_of(List.filled_by(100, seed => "tea_time-{seed}")) == "2f1e555304e636fd"
  expect digest_of(List.filled_by(100, seed => "nap_time-{seed}")) == "da34ad7564c11d1e"
  expect digest_of(List.filled_by(100, seed => "bedtime-{seed}")) == "373891f0c97bcab7"
}

test "the daily parties of 2027 haven't changed" {
  set_time_limit(120s)
  new_year = Date.parse("2027-01-01") else panic("no such date")
  codes = List.filled_by(365, day => "{new_year.plus_days(day) else panic("no such date")}")
  expect digest_of(codes) == "340d4a9bbdcad303"
}

test "the numbered parties haven't changed" {
  expect digest_of(List.filled_by(18, index => "{index + 1}")) == "1dbeb4c3e33677d0"
}

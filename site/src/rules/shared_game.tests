import random
import ./attempt { pair_of }
import ./campaign { parties }
import ./model { table_of }

test "a code has the initials of each exchange that wasn't undone, first pick first" {
  var attempt = Attempt(parties[15].start())
  expect code_of_game(attempt) is none
  for pair in [pair_of(0, 3), pair_of(1, 0), pair_of(2, 4)] { attempt.play(pair) }
  attempt.undo()
  expect code_of_game(attempt) == "ad-ba"
  var kept = Attempt(attempt.start)
  expect code_of_game(attempt.with_cost_of(kept)) == "ad-ba"
  kept.ask_for_hint()
  expect code_of_game(attempt.with_cost_of(kept)) == "hinted-ad-ba"
  attempt.ask_for_hint()
  expect code_of_game(attempt) == "hinted-ad-ba"
}

test "a code that's malformed gives no game" {
  start = parties[3].start()
  expect game_from(start, "ab-ca")?.exchanges == [pair_of(0, 1), pair_of(2, 0)]
  for code in [
    "", "-", "a", "abc", "ab-", "-ab", "ab-c", "abca", "ab.ca", "abcca", "ab--ca", "AB", "01", "a-",
    " ab", "ab-é", "a`", "a\{", "hinted", "hinted-", "hintedab", "ab-hinted", "hinted-hinted-ab",
  ] {
    expect game_from(start, code) is none
  }
}

// At party 13, Bo then Dev puts Bo's duckling to sleep, and Cleo then Ada goes on to win.
test "a game is refused whole if any exchange breaks the rules or wins" {
  start = parties[12].start()
  expect game_from(start, "bd") is not none
  for code in ["aa", "af", "za", "bd-ba", "bd-cc", "bd-ca", "bd-ca-ac"] {
    expect game_from(start, code) is none
  }
}

test "a game can't go on past a win, even where nothing falls asleep" {
  expect game_from(parties[0].start(), each("de", "de-ab")) is none
}

test "a code written by hand gives the table that the model does" (seed: u32) {
  var rng = random.new(seed)
  party = rng.choice(parties) else panic("no parties")
  var table = table_of(party.wishes, party.gifts, party.sleep)
  var written = List<Text>(), is_playable = true
  for _ in 0..=rng.below(6) {
    (first, second) = (rng.below(table.gifts.size), rng.below(table.gifts.size))
    written.push("{"abcdefghi"[first..first + 1]}{"abcdefghi"[second..second + 1]}")
    if first == second or table.is_asleep(first) or table.is_asleep(second) { is_playable = false }
    if is_playable {
      table = table.after_exchange(table.gifts[first], table.gifts[second])
    }

    if table.is_won() { is_playable = false }
  }

  game = game_from(party.start(), written.join("-"))
  expect (game is not none) == is_playable
  if game is some(attempt) {
    expect attempt.round().seating.gifts == table.gifts and attempt.made_count == written.size
    expect code_of_game(attempt) == written.join("-")
  }
}

import ./campaign { parties }

pub fn pair_of(clockwise: Size, counterclockwise: Size) -> Pair {
  Pair { clockwise, counterclockwise }
}

test "a new exchange takes the place of those that were undone" {
  var attempt = Attempt(parties[3].start())
  for pair in [pair_of(0, 2), pair_of(0, 1), pair_of(1, 2)] { attempt.play(pair) }
  for _ in 0..2 { attempt.undo() }
  expect attempt.round().seating.gifts[0] == :robot and attempt.can_redo()
  attempt.play(pair_of(3, 0))
  expect attempt.exchanges == [pair_of(0, 2), pair_of(3, 0)] and not attempt.can_redo()
}

test "Undo brings back the hint that was given for that seating" {
  var attempt = Attempt(parties[0].start())
  attempt.ask_for_hint()
  attempt.play(pair_of(0, 1))
  expect attempt.round().hint == :unasked
  attempt.undo()
  expect attempt.round().hint == :solution([pair_of(3, 4)])
}

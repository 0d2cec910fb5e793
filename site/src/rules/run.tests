const nobody_asleep = [false; 5]

test "each gift that's passed shuffles one place back" {
  var gifts: List<Gift> = [:robot, :kitten, :hare, :duckling, :tortoise]
  run = let_loose(edit gifts, nobody_asleep, 1, :clockwise)
  expect run.path == [1, 2, 3, 4]
  expect gifts == [:robot, :hare, :duckling, :tortoise, :kitten]
}

test "a sleeper is neither moved nor counted" {
  var gifts: List<Gift> = [:robot, :duckling, :hare, :kitten, :tortoise]
  run = let_loose(edit gifts, [true, false, false, false, false], 1, :counterclockwise)
  expect run.path == [1, 4, 3]
  expect gifts == [:robot, :tortoise, :hare, :duckling, :kitten]
}

test "a runner that laps the table shuffles a gift each time that it passes it" {
  var gifts: List<Gift> = [:puppy, :robot, :kitten]
  run = let_loose(edit gifts, [false; 3], 0, :clockwise)
  expect run.path == [0, 1, 2, 0, 1]
  expect gifts == [:kitten, :puppy, :robot]
}

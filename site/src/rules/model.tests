// A slow, plain model of the rules, for the tests to compare with. It calls none of the game's
// code.
import ./gifts { Gift }

pub data Table { wishes: List<Gift>, gifts: List<Gift>, nappers: List<Size>, is_bedtime: Bool }

pub fn Table.is_won(self) -> Bool { @gifts == @wishes }

pub fn Table.is_asleep(self, seat: Size) -> Bool {
  @nappers.has(seat) or (@is_bedtime and @gifts[seat] == @wishes[seat])
}

// The model takes the sleepers away altogether, and turns the rest so that the runner is in front.
// Passing a gift then just sends that gift to the back of the line.
fn after_run(awake: [Gift], runner: Gift, is_clockwise: Bool) -> List<Gift> {
  line: List<Gift> = if is_clockwise { awake } else { awake.reversed() }
  start = line.find(runner) else panic("no runner")
  var others = line[start + 1..] + line[..start]
  for _ in 0..runner.seats { others.push(others.remove(0)) }
  from_runner = [runner] + others
  finish = start + runner.seats
  result = List.filled_by(line.size, at => from_runner[(at - finish).floor_mod(line.size)])
  if is_clockwise { result } else { result.reversed() }
}

pub fn Table.awake_gifts(self) -> List<Gift> {
  var awake = List<Gift>()
  for seat, gift in @gifts {
    if not @is_asleep(seat) { awake.push(gift) }
  }

  awake
}

// The same table, with these gifts in the seats that have no sleeper.
pub fn Table.with_awake(self, take awake: List<Gift>) -> Table {
  var gifts = List<Gift>()
  for seat, gift in @gifts {
    gifts.push(if @is_asleep(seat) { gift } else { awake.remove(0) })
  }

  Table { ..self, gifts }
}

// Gift a is the one that runs clockwise.
pub fn Table.after_exchange(self, a: Gift, b: Gift) -> Table {
  var awake = @awake_gifts().map(gift => if gift == a { b } else if gift == b { a } else { gift })
  for runner in [a, b].sorted_by(gift => (-gift.seats, not gift.is_toy)) {
    awake = after_run(awake, runner, runner == a)
  }

  @with_awake(awake)
}

pub fn Table.after_each_exchange(self) -> List<Table> {
  awake = @awake_gifts()
  awake.flat_map(a => awake.filter(b => b != a).map(b => @after_exchange(a, b)))
}

// Tries every plan, and remembers nothing.
pub fn Table.can_be_won_within(self, exchange_count: Int) -> Bool {
  if @is_won() { return true }
  exchange_count > 0
    and @after_each_exchange().any(after => after.can_be_won_within(exchange_count - 1))
}

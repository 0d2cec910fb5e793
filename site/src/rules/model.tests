// A slow, plain model of the rules, for the tests to compare with. It calls none of the game's
// code.
import ./gifts { Gift }
import ./seating { Sleep }

pub data Table { wishes: List<Gift>, gifts: List<Gift>, nappers: List<Size>, is_bedtime: Bool }

pub fn table_of(wishes: [Gift], gifts: [Gift], sleep: Sleep) -> Table {
  nappers: List<Size> = if sleep is :nappers(seats) { seats } else { [] }
  Table { wishes, gifts, nappers, is_bedtime: sleep == :bedtime }
}

pub fn Table.is_won(self) -> Bool { @gifts == @wishes }

pub fn Table.is_asleep(self, seat: Size) -> Bool {
  @nappers.has(seat) or (@is_bedtime and @gifts[seat] == @wishes[seat])
}

// The model takes the sleepers away altogether, and turns the rest so that the runner is in front.
// Passing a gift then just sends that gift to the back of the line.
fn after_run(awake: [Gift], runner: Gift, is_clockwise: Bool) -> List<Gift> {
  line: List<Gift> = if is_clockwise { awake } else { awake.reversed() }
  start = line.find(runner) else panic("no runner")
  var others = line[start + 1..] + line[..start]
  for _ in 0..runner.seats { others.push(others.remove(0)) }
  from_runner = [runner] + others
  finish = start + runner.seats
  result = List.filled_by(line.size, at => from_runner[(at - finish).floor_mod(line.size)])
  if is_clockwise { result } else { result.reversed() }
}

fn Table.awake_gifts(self) -> List<Gift> {
  var awake = List<Gift>()
  for seat, gift in @gifts {
    if not @is_asleep(seat) { awake.push(gift) }
  }

  awake
}

// The same table, with these gifts in the seats that have no sleeper.
fn Table.with_awake(self, take awake: List<Gift>) -> Table {
  var gifts = List<Gift>()
  for seat, gift in @gifts {
    gifts.push(if @is_asleep(seat) { gift } else { awake.remove(0) })
  }

  Table { ..self, gifts }
}

// Gift a is the one that runs clockwise.
pub fn Table.after_exchange(self, a: Gift, b: Gift) -> Table {
  var awake = @awake_gifts().map(gift => if gift == a { b } else if gift == b { a } else { gift })
  for runner in [a, b].sorted_by(gift => (-gift.seats, not gift.is_toy)) {
    awake = after_run(awake, runner, runner == a)
  }

  @with_awake(awake)
}

fn Table.after_each_exchange(self) -> List<Table> {
  awake = @awake_gifts()
  awake.flat_map(a => awake.filter(b => b != a).map(b => @after_exchange(a, b)))
}

// Tries every list of exchanges, and remembers nothing.
pub fn Table.can_be_won_within(self, exchange_count: Int) -> Bool {
  if @is_won() { return true }
  exchange_count > 0
    and @after_each_exchange().any(after => after.can_be_won_within(exchange_count - 1))
}

fn orders_of(gifts: [Gift]) -> List<List<Gift>> {
  if gifts.is_empty() { return [[]] }
  gifts.flat_map(
    first => orders_of(gifts.filter(gift => gift != first)).map(rest => [first] + rest)
  )
}

// Every way to hand out the gifts that aren't napping.
pub fn Table.every_seating(self) -> List<Table> {
  by_day = Table { ..self, is_bedtime: false }
  orders_of(by_day.awake_gifts())
    .map(awake => Table { ..by_day.with_awake(awake), is_bedtime: @is_bedtime })
}

// Works back from the finish, where the search works forward. A dead end never gets a number.
pub fn fewest_exchanges(tables: [Table]) -> Map<List<Gift>, Int> {
  moves = tables.map(it => (it.gifts, it.after_each_exchange().map(after => after.gifts)))
  var fewest = Map.of(tables.filter(it => it.is_won()), it => (it.gifts, 0))
  for count in 1..tables.size {
    for (gifts, afters) in moves {
      if not fewest.has(gifts) and afters.any(after => fewest.get(after) == count - 1) {
        fewest[gifts] = count
      }
    }
  }

  fewest
}

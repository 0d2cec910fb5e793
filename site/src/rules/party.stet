// A puzzle, and how well it was solved.
import ./gifts { Gift }
import ./seating { Pair, Seating, Sleep }
import ./solver { is_shortest_solution, solve }

// Par is the fewest exchanges that make everyone happy.
pub data Party {
  title: Text,
  tip: Text,
  par: Int,
  wishes: List<Gift>,
  gifts: List<Gift>,
  sleep: Sleep = :nobody,
}

pub fn Party.start(self) -> Seating {
  claim Seating.of(@wishes, @gifts, @sleep) == result

  arrange(@wishes, @gifts, sleep: @sleep)
}

// Whether the party can be solved in par exchanges, and not in fewer.
pub fn Party.has_true_par(self) -> Bool {
  claim result == any exchanges: List<Pair> {
    exchanges.size == @par and is_shortest_solution(@start(), exchanges)
  }

  solve(@start())?.size == @par
}

pub fn arrange(wishes: [Gift], gifts: [Gift], sleep: Sleep = :nobody) -> Seating {
  Seating.of(wishes, gifts, sleep) else panic("those gifts don't fit those wishes")
}

pub type Stars = Int where 0 <= it <= 3

// How many exchanges over par still earn two stars.
pub const slack = 2

pub fn stars_for(exchange_count: Int, par: Int, was_hinted: Bool) -> Stars {
  claim result >= 1
  claim (result == 3) == (exchange_count <= par and not was_hinted)
  claim (result == 1) == (exchange_count > par + 2)

  if exchange_count - slack > par { return 1 }
  if exchange_count > par or was_hinted { 2 } else { 3 }
}

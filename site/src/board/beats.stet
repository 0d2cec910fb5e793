// Breaks an exchange into the short beats in which it's played out on the table.
import ../rules/gifts { Gift }
import ../rules/run { Run }
import ../rules/seating { Exchange, Pair }

pub type Step = hand_over(Pair) | leap_out | set_off(Run) | hop(Run, Size) | settle(Run)

// `gifts` has each seat's gift as the beat begins, and `loose` has those that are out of their
// boxes.
pub data Beat { step: Step, gifts: List<Gift>, loose: List<Gift> }

pub fn beats_of(before: [Gift], exchange: Exchange) -> List<Beat> {
  (first, second) = (exchange.first, exchange.second)
  var beats: List<Beat> = [
    Beat { step: :hand_over(exchange.pair), gifts: before, loose: [] },
    Beat { step: :leap_out, gifts: exchange.swapped, loose: [first.gift, second.gift] },
  ]

  beats.append(beats_of_run(first, exchange.swapped, [first.gift, second.gift]))
  beats.append(beats_of_run(second, exchange.halfway, [second.gift]))
  beats
}

fn beats_of_run(run: Run, take gifts: List<Gift>, loose: [Gift]) -> List<Beat> {
  var beats: List<Beat> = [Beat { step: :set_off(run), gifts, loose }]
  for hop in 0..run.path.size - 1 {
    beats.push(Beat { step: :hop(run, hop), gifts, loose })
    gifts.swap(run.path[hop], run.path[hop + 1])
  }

  beats.push(Beat { step: :settle(run), gifts, loose })
  beats
}

pub fn Beat.milliseconds(self) -> F64 {
  match @step {
    :hand_over(_) => 600.0
    :leap_out => 280.0
    :set_off(_) => 140.0
    // The faster of two gifts is also seen to be faster.
    :hop(run, _) => 520.0 - 55.0 * F64(run.gift.seats) - if run.gift.is_toy { 25.0 } else { 0.0 }
    :settle(_) => 240.0
  }
}

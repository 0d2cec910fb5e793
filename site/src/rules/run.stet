// One gift's run round the table.
import ./gifts { Gift }
import ./ring { Direction, is_next_awake, next_awake }

// The path is the seat that the gift starts from, and then each seat that it counts.
pub data Run { gift: Gift, direction: Direction, path: List<Size> } where path.size > 0

pub fn Run.start(self) -> Size { @path[0] }

pub fn Run.finish(self) -> Size { @path[@path.size - 1] }

// A run is for the gift's own number of seats, all one way, and skips the sleepers and no others.
pub spec fn is_lawful(run: Run, asleep: [Bool]) -> Bool {
  run.path.size == run.gift.seats + 1
    and (every seat in run.path { seat < asleep.size and not asleep[seat] })
    and every hop in 1..run.path.size {
      is_next_awake(asleep, run.path[hop - 1], run.path[hop], run.direction)
    }
}

// What's in each seat once a runner has made `hops` hops along a path. At each hop it takes the
// next seat, and the gift that was there shuffles back into the seat that it left.
pub spec fn gift_after(gifts: [Gift], path: [Size], hops: Int, seat: Size) -> Gift {
  require hops < path.size and seat < gifts.size and every stop in path { stop < gifts.size }

  if hops <= 0 { return gifts[seat] }
  (left, taken) = (path[hops - 1], path[hops])
  came_from = if seat == left { taken } else if seat == taken { left } else { seat }
  gift_after(gifts, path, hops - 1, came_from)
}

pub spec fn is_result_of(run: Run, before: [Gift], after: [Gift]) -> Bool {
  after.size == before.size
    and (every stop in run.path { stop < before.size })
    and before[run.start()] == run.gift
    and after[run.finish()] == run.gift
    and every seat in 0..after.size {
      after[seat] == gift_after(before, run.path, run.path.size - 1, seat)
    }
}

fn trace_path(asleep: [Bool], start: Size, direction: Direction, hops: Int) -> List<Size> {
  require start < asleep.size and not asleep[start] and hops >= 0
  claim result.size == hops + 1 and result[0] == start
  claim every seat in result { seat < asleep.size and not asleep[seat] }
  claim every hop in 1..result.size {
    is_next_awake(asleep, result[hop - 1], result[hop], direction)
  }

  var path: List<Size> = [start]
  for hop in 0..hops { path.push(next_awake(asleep, path[hop], direction)) }
  path
}

pub fn let_loose(edit gifts: List<Gift>, asleep: [Bool], start: Size, direction: Direction) -> Run {
  require gifts.size == asleep.size and start < gifts.size and not asleep[start]
  claim result.start() == start and result.direction == direction
  claim is_lawful(result, asleep)
  claim is_result_of(result, old gifts, gifts)
  claim is_permutation(gifts, old gifts)
  claim every seat in 0..gifts.size {
    if asleep[seat] { gifts[seat] == (old gifts)[seat] }
  }

  gift = gifts[start]
  path = trace_path(asleep, start, direction, gift.seats)
  for hop in 1..path.size { gifts.swap(path[hop - 1], path[hop]) }
  Run { gift, direction, path }
}

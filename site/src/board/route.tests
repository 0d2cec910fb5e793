import ../rules/gifts { Gift }
import ../rules/ring { Direction, next_awake }

fn apart(a: Point, b: Point) -> F64 { (a.x - b.x).hypot(a.y - b.y) }

fn expect_readable(run: Run, seat_count: Size, lane: F64) {
  marks = marks_of(run, seat_count, lane)
  expect marks.counts.map(it => it.number).sorted() == List.filled_by(run.gift.seats, it => it + 1)
  for index, count in marks.counts {
    expect apart(count.at, marks.starter) >= count_radius + starter_radius
    for other in marks.counts[..index] { expect apart(count.at, other.at) >= 2.0 * count_radius }

    // It's nearer to the seat that it counts than to any other.
    expect count.seat == run.path[count.number]
    gaps =
      List.filled_by(seat_count, seat => apart(count.at, point_at(F64(seat), seat_count, lane)))
    expect gaps.all(gap => gap >= gaps[count.seat])
  }
}

// This covers the tight spots that come late in a game, such as two neighbors left awake out of
// nine.
test "no mark of a route hides another, whoever is asleep" {
  for seat_count in 4..=9 {
    for sleepers in 0..1 << (seat_count - 1) {
      // A route looks the same from any seat, so each starts from the first.
      asleep = List.filled_by(seat_count, seat => seat > 0 and (sleepers >> (seat - 1)) & 1 == 1)
      if asleep.count(it => not it) < 2 { continue }
      for gift in Gift.all {
        for direction in Direction.all {
          var path: List<Size> = [0]
          for hop in 0..gift.seats { path.push(next_awake(asleep, path[hop], direction)) }
          for lane in [first_lane, second_lane] {
            expect_readable(Run { gift, direction, path }, seat_count, lane)
          }
        }
      }
    }
  }
}

// So no mark can reach one in the other lane.
expect first_lane - second_lane >= 2.0 * max(starter_radius, count_radius)

// The geometry of the line that shows where a gift will run.
import ../rules/ring { distance }
import ../rules/run { Run }
import ./layout { point_at }

// The place that's a share of the way through one of a run's hops, which count from 0. Sleepers
// make a hop longer, and the place can be below 0 or past the last seat.
pub fn place_in_hop(run: Run, hop: Size, share: F64, seat_count: Size) -> F64 {
  length = F64(distance(run.path[hop], run.path[hop + 1], run.direction, seat_count))
  F64(run.path[hop]) + share * if run.direction == :clockwise { length } else { -length }
}

// Each hop is drawn in two halves, since one of SVG's arcs takes the short way round.
pub fn route_line(run: Run, seat_count: Size, radius: F64) -> Text {
  sweep = if run.direction == :clockwise { 1 } else { 0 }
  var line = "M{point_at(F64(run.start()), seat_count, radius).text()}"
  for hop in 0..run.path.size - 1 {
    for share in [0.5, 1.0] {
      to = point_at(place_in_hop(run, hop, share, seat_count), seat_count, radius)
      line.add(" A{radius} {radius} 0 0 {sweep} {to.text()}")
    }
  }

  line
}

// What the runner counts at each seat. One that laps the table counts some seats twice.
pub fn counts_by_seat(run: Run) -> Map<Size, List<Int>> {
  var counts = Map<Size, List<Int>>()
  for count in 1..run.path.size { counts.get_or_insert(run.path[count], []).push(count) }
  counts
}

test "a line that passes a sleeper at the top still goes the runner's way" {
  run = Run { gift: :robot, direction: :counterclockwise, path: [1, 3] }
  expect route_line(run, 4, 10.0) == "M10 0 A10 10 0 0 0 0 -10 A10 10 0 0 0 -10 0"
}

test "a seat that's passed twice has both counts" {
  run = Run { gift: :kitten, direction: :clockwise, path: [0, 2, 0, 2] }
  expect counts_by_seat(run).get(2) == [1, 3] and counts_by_seat(run).get(0) == [2]
}

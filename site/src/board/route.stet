// The geometry of the line that shows where a gift will run.
import math { tau }
import ../rules/ring { distance }
import ../rules/run { Run }
import ./layout { Point, point_at }

// The two lanes just fit between the Go button and the boxes, with a runner's picture on each.
pub const first_lane = 120.0
pub const second_lane = 81.0
pub const starter_radius = 19.0
pub const count_radius = 11.0

// The place that's a fraction of the way through one of a run's hops, which count from 0. Sleepers
// make a hop longer, and the place can be below 0 or past the last seat.
pub fn place_in_hop(run: Run, hop: Size, fraction: F64, seat_count: Size) -> F64 {
  length = F64(distance(run.path[hop], run.path[hop + 1], run.direction, seat_count))
  F64(run.path[hop]) + fraction * if run.direction == :clockwise { length } else { -length }
}

// Each hop is drawn in two halves, since one of SVG's arcs takes the short way round.
pub fn route_line(run: Run, seat_count: Size, radius: F64) -> Text {
  sweep = if run.direction == :clockwise { 1 } else { 0 }
  var line = "M{point_at(F64(run.start()), seat_count, radius).text()}"
  for hop in 0..run.path.size - 1 {
    for fraction in [0.5, 1.0] {
      to = point_at(place_in_hop(run, hop, fraction, seat_count), seat_count, radius)
      line.add(" A{radius} {radius} 0 0 {sweep} {to.text()}")
    }
  }

  line
}

// What the runner counts at each seat. One that laps the table counts some seats twice.
fn counts_by_seat(run: Run) -> Map<Size, List<Int>> {
  var counts = Map<Size, List<Int>>()
  for count in 1..run.path.size { counts.get_or_insert(run.path[count], []).push(count) }
  counts
}

pub data Count { key number: Int, seat: Size, at: Point }

// Where the runner's picture goes, and each of its counts.
pub data Marks { starter: Point, counts: List<Count> }

// Marks that share a seat sit side by side along their lane.
pub fn marks_of(run: Run, seat_count: Size, lane: F64) -> Marks {
  pitch = 2.0 * count_radius + 0.5
  starter_gap = starter_radius + count_radius + 1.0

  // The picture goes behind the seat, unless there's more room ahead.
  first_hop = distance(run.start(), run.path[1], run.direction, seat_count)
  side = if 2 * first_hop > seat_count { 1.0 } else { -1.0 }

  var starter = 0.0, counts = List<Count>()
  for seat, numbers in counts_by_seat(run) {
    half_span = pitch * F64(numbers.size - 1) / 2.0

    // A picture with one count may have a neighbor on each side, so those two straddle their seat.
    middle = if seat == run.start() and numbers.size == 1 { -side * starter_radius } else { 0.0 }
    if seat == run.start() { starter = middle + side * (half_span + starter_gap) }
    for index, number in numbers {
      ahead = middle - half_span + pitch * F64(index)
      counts.push(Count { number, seat, at: point_past(run, seat, ahead, seat_count, lane) })
    }
  }

  Marks { starter: point_past(run, run.start(), starter, seat_count, lane), counts }
}

// The point that's this far along the lane from a seat, going the runner's way.
fn point_past(run: Run, seat: Size, length: F64, seat_count: Size, lane: F64) -> Point {
  seats = length * F64(seat_count) / (tau * lane)
  point_at(F64(seat) + if run.direction == :clockwise { seats } else { -seats }, seat_count, lane)
}

test "a line that passes a sleeper at the top still goes the runner's way" {
  run = Run { gift: :robot, direction: :counterclockwise, path: [1, 3] }
  expect route_line(run, 4, 10.0) == "M10 0 A10 10 0 0 0 0 -10 A10 10 0 0 0 -10 0"
}

test "a seat that's passed twice has both counts" {
  run = Run { gift: :kitten, direction: :clockwise, path: [0, 2, 0, 2] }
  expect counts_by_seat(run).get(2) == [1, 3] and counts_by_seat(run).get(0) == [2]
}

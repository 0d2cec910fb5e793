// Where each gift is drawn, at rest or partway through a beat.
import math { pi }
import ../rules/gifts { Gift }
import ../rules/run { Run }
import ./beats { Beat }
import ./layout { Point, gift_radius, point_at, table_radius }
import ./route { place_in_hop }

const track_radius = table_radius - 6.0

// `freedom` goes from 0, in its box, to 1, where the box is gone. `to_go` is the number on its tag.
pub data Pose { gift: Gift, at: Point, to_go: Int, freedom: F64 = 0.0, faces_left: Bool = false }

pub fn resting_poses(gifts: [Gift]) -> List<Pose> {
  List.filled_by(gifts.size, seat => Pose {
    gift: gifts[seat],
    at: point_at(F64(seat), gifts.size, gift_radius),
    to_go: gifts[seat].seats,
  })
}

// The poses are in the order of the seats that the gifts had when the beat began.
pub fn poses_in(beat: Beat, fraction: F64) -> List<Pose> {
  var poses = resting_poses(beat.gifts)
  for edit pose in poses {
    if beat.loose.has(pose.gift) {
      pose.freedom = if beat.step == :leap_out { fraction } else { 1.0 }
    }
  }

  count = poses.size
  match beat.step {
    :hand_over(pair) => {
      (a, b) = (poses[pair.clockwise].at, poses[pair.counterclockwise].at)
      poses[pair.clockwise].at = handed_across(a, b, eased(fraction))
      poses[pair.counterclockwise].at = handed_across(b, a, eased(fraction))
    }
    :leap_out => {}
    :set_off(run) => poses[run.start()] = running(run, 0, 0.0, fraction, count)
    :hop(run, hop) => {
      poses[run.path[hop]] = running(run, hop, fraction, 1.0, count)
      poses[run.path[hop + 1]].at = shuffling_back(run, hop, eased(fraction), count)
    }
    :settle(run) => {
      arrived = running(run, run.path.size - 2, 1.0, 1.0 - eased(fraction), count)
      poses[run.finish()] = Pose { ..arrived, freedom: 1.0 - fraction, to_go: 0 }
    }
  }

  poses
}

fn eased(fraction: F64) -> F64 { fraction * fraction * (3.0 - 2.0 * fraction) }

// Rises from 0 to 1 halfway through, and falls back.
fn arch(fraction: F64) -> F64 { (pi * fraction).sin() }

// Each box swerves to its own right, so that the two don't collide.
fn handed_across(from: Point, to: Point, fraction: F64) -> Point {
  straight = from.toward(to, fraction)
  swerve = 0.2 * arch(fraction)
  Point { x: straight.x - (to.y - from.y) * swerve, y: straight.y + (to.x - from.x) * swerve }
}

// `outward` is how far the runner has gone from the ring of mats toward the table's edge.
fn running(run: Run, hop: Size, fraction: F64, outward: F64, seat_count: Size) -> Pose {
  place = place_in_hop(run, hop, fraction, seat_count)
  at = point_at(place, seat_count, gift_radius + (track_radius - gift_radius) * outward)
  is_on_far_side = at.y < 0.0
  Pose {
    gift: run.gift,
    at,
    to_go: run.gift.seats - hop,
    freedom: 1.0,
    faces_left: is_on_far_side != (run.direction == :clockwise),
  }
}

// A gift that has sleepers to get past goes round them, on the inside.
fn shuffling_back(run: Run, hop: Size, fraction: F64, seat_count: Size) -> Point {
  length = (place_in_hop(run, hop, 1.0, seat_count) - F64(run.path[hop])).abs()
  detour = if length > 1.0 { 100.0 } else { 12.0 }
  place = place_in_hop(run, hop, 1.0 - fraction, seat_count)
  point_at(place, seat_count, gift_radius - detour * arch(fraction))
}

import ../rules/campaign { parties }
import ../rules/solver { allowed_pairs }
import ./beats { beats_of }

fn expect_same_places(a: [Pose], b: [Pose]) {
  expect a.size == b.size
  for pose in a {
    other = b.first_where(it => it.gift == pose.gift) else panic("a gift is missing")
    expect (pose.at.x - other.at.x).abs() + (pose.at.y - other.at.y).abs() < 0.01
    expect pose.freedom == other.freedom
  }
}

test "every opening plays out without a jump, and ends where the rules say" {
  for party in parties {
    before = party.start()
    for pair in allowed_pairs(before) {
      exchange = before.exchange(pair)
      var last = resting_poses(before.gifts)
      for beat in beats_of(before.gifts, exchange) {
        expect_same_places(last, poses_in(beat, 0.0))
        last = poses_in(beat, 1.0)
      }

      expect_same_places(last, resting_poses(exchange.after.gifts))
    }
  }
}

test "a sleeper keeps still in the middle of every beat" {
  for party in parties {
    before = party.start()
    at_rest = resting_poses(before.gifts)
    for pair in allowed_pairs(before) {
      for beat in beats_of(before.gifts, before.exchange(pair)) {
        for seat, pose in poses_in(beat, 0.5) {
          if before.asleep[seat] { expect pose == at_rest[seat] }
        }
      }
    }
  }
}

// A step of 30 is about a quarter of a mat's width.
test "no gift jumps in the middle of a beat" {
  set_time_limit(120s)
  for party in parties {
    before = party.start()
    for pair in allowed_pairs(before) {
      for beat in beats_of(before.gifts, before.exchange(pair)) {
        var last = poses_in(beat, 0.0)
        for step in 1..=40 {
          poses = poses_in(beat, F64(step) / 40.0)
          for seat, pose in poses {
            expect (pose.at.x - last[seat].at.x).hypot(pose.at.y - last[seat].at.y) < 30.0
          }

          last = poses
        }
      }
    }
  }
}

import ../rules/course { Lane }
import ../rules/tape_helpers { Move, Outing, record, record_moves, record_outing, smoothly }
import ../rules/tape { Tape }

// The top of a leg is hidden in her body, which leaves it a few centimeters of play.
fn expect_legs_reach(tape: Tape, lane: Lane) {
  for half in 0..2 * tape.frames.size {
    pose = Pose.at(tape, lane, F64(half) / 2.0)
    for i, hoof in pose.goat.feet {
      top = if i % 2 == 0 { haunch(pose) } else { shoulder(pose) }
      expect (xy(hoof.along - pose.goat.spot.along, hoof.height) - top).length() < 2.0 * bone + 0.07
    }
  }
}

test "her legs reach her hooves through a whole race" {
  expect_legs_reach(record(smoothly), each(0..4))
}

test "her legs reach her hooves however the pointer moves" (moves: List<Move>) {
  expect_legs_reach(record_moves(moves), each(0..4))
}

test "her legs reach her hooves on soft ground, and when a rival pulls up" (
  outing: Outing,
  lane: Lane,
) {
  expect_legs_reach(record_outing(outing), lane)
}

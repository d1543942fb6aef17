import ../rules/course { Lane }
import ../rules/tape_helpers { Move, Outing, record, record_moves, record_outing, smoothly }
import ../rules/tape { Tape }
import ./camera { Camera }

fn expect_feet_and_fist_in_place(tape: Tape, lane: Lane) {
  for half in 0..2 * tape.frames.size {
    pose = Pose.at(tape, lane, F64(half) / 2.0)
    feet = pose.jockey.feet_seen_by(Camera.tracking(xy(1280.0, 800.0), pose.goat.spot.along))
    body = Sprinter(pose, feet)
    for i, leg in [body.far_leg, body.near_leg] {
      if pose.jockey.feet[i].height == 0.0 { expect (leg.ball - feet[i]).length() < 1e-9 }
    }

    if pose.pair.rope.is_held() { expect body.rope_arm.hand.x == 0.0 }
  }
}

test "his body reaches each planted foot and the rope, through a whole race" {
  expect_feet_and_fist_in_place(record(smoothly), each(0..4))
}

test "his body reaches each planted foot and the rope, however the pointer moves" (
  moves: List<Move>,
) {
  expect_feet_and_fist_in_place(record_moves(moves), each(0..4))
}

test "his body reaches each planted foot and the rope on soft ground, with any rope" (
  outing: Outing,
  lane: Lane,
) {
  expect_feet_and_fist_in_place(record_outing(outing), lane)
}

import ../rules/pointers { Move, record, record_moves, smoothly }
import ../rules/tape { Tape }
import ./camera { Camera }

fn expect_feet_and_fist_in_place(tape: Tape) {
  for tick in 0..tape.frames.size {
    pose = Pose.at(tape, 0, F64(tick))
    feet = pose.jockey.feet_seen_by(Camera.tracking(xy(1280.0, 800.0), pose.goat.spot.along))
    body = Sprinter(pose, feet)
    for i, leg in [body.far_leg, body.near_leg] {
      if pose.jockey.feet[i].height == 0.0 { expect (leg.ball - feet[i]).length() < 1e-9 }
    }

    if pose.pair.rope.is_held() { expect body.rope_arm.hand.x == 0.0 }
  }
}

test "his body reaches each planted foot and the rope, through a whole race" {
  expect_feet_and_fist_in_place(record(smoothly))
}

test "it does however the pointer moves" (moves: List<Move>) {
  expect_feet_and_fist_in_place(record_moves(moves))
}

import ../rules/pointers { Move, record, record_moves, smoothly }

fn expect_no_skating(tape: Tape, lane: Lane) {
  var before = Pose.at(tape, lane, 0.0)
  for third in 1..3 * tape.frames.size {
    after = Pose.at(tape, lane, F64(third) / 3.0)
    were = before.goat.feet + before.jockey.feet
    for i, foot in after.goat.feet + after.jockey.feet {
      expect foot.height >= 0.0
      if foot.height == 0.0 and were[i].height == 0.0 { expect foot == were[i] }

      // Nor does it skim. For each centimeter that it travels, it's half a millimeter up.
      travel = (foot.along - were[i].along).hypot(foot.across - were[i].across)
      expect max(foot.height, were[i].height) >= travel / 20.0
    }

    before = after
  }
}

test "in slow motion, a foot moves only while it's off the grass" {
  expect_no_skating(record(smoothly), each(0..4))
}

test "that's so however the pointer moves" (moves: List<Move>) {
  expect_no_skating(record_moves(moves), each(0..4))
}

test "a figure's feet are drawn on their own points of the grass" {
  goat = Pose.at(record(smoothly), each(0..4), 700.5).goat
  camera = Camera.tracking(xy(1280.0, 800.0), 52.0)
  (origin, scale) = (camera.project(goat.spot), camera.scale_at(goat.spot.across))
  for i, hoof in goat.feet_seen_by(camera) {
    expect (origin + xy(hoof.x, -hoof.y) * scale - camera.project(goat.feet[i])).length() < 1e-6
  }
}

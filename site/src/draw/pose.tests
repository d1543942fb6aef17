import ../rules/goat { Lure }
import ../rules/tape_helpers { Move, Outing, record, record_moves, record_outing, smoothly }
import ../rules/terms { Terms }
import ../rules/units { meter }

fn expect_no_skating(tape: Tape, lane: Lane) {
  var before = Pose.at(tape, lane, 0.0)
  for third in 1..3 * tape.frames.size {
    after = Pose.at(tape, lane, F64(third) / 3.0)
    were = before.goat.feet + before.jockey.feet
    for i, foot in after.goat.feet + after.jockey.feet {
      expect foot.height >= 0.0
      if foot.height == 0.0 and were[i].height == 0.0 { expect foot == were[i] }

      // Nor does it skim. For each centimeter that it travels, it's half a millimeter up.
      travel = (foot.along - were[i].along).hypot(foot.across - were[i].across)
      expect max(foot.height, were[i].height) >= travel / 20.0
    }

    before = after
  }
}

test "in slow motion, a foot moves only while it's off the grass" {
  expect_no_skating(record(smoothly), each(0..4))
}

test "no foot skates in slow motion, however the pointer moves" (moves: List<Move>) {
  expect_no_skating(record_moves(moves), each(0..4))
}

test "no foot skates in slow motion on soft ground, with any rope" (outing: Outing, lane: Lane) {
  expect_no_skating(record_outing(outing), lane)
}

test "a figure's feet are drawn on their own points of the grass" {
  goat = Pose.at(record(smoothly), each(0..4), 700.5).goat
  camera = Camera.tracking(xy(1280.0, 800.0), 52.0)
  (origin, scale) = (camera.project(goat.spot), camera.scale_at(goat.spot.across))
  for i, hoof in goat.feet_seen_by(camera) {
    expect (origin + xy(hoof.x, -hoof.y) * scale - camera.project(goat.feet[i])).length() < 1e-6
  }
}

test "between two ticks, a runner is that part of the way from the one to the other" {
  tape = record(smoothly)
  lane = each(0..4)
  (from, to) = (tape.frames[700].pairs[lane], tape.frames[701].pairs[lane])
  pose = Pose.at(tape, lane, 700.75)
  expect pose.pair == from
  expect pose.goat.spot.along.is_near(
    F64(from.goat.nose.along + 3 * to.goat.nose.along) / 4e6,
    1e-9,
  )
  expect pose.jockey.spot.along.is_near(
    F64(from.jockey.fist.along + 3 * to.jockey.fist.along) / 4e6,
    1e-9,
  )
}

// A live picture is drawn from a tape that ends at the next whole tick.
test "the finished tape gives every pose that was seen live" (moves: List<Move>) {
  var tape = Tape(Terms { form: 1 }, Lure {}), time = 0.0, seen = List<(F64, Pose)>()
  frames_a_second = each(60.0, 144.0)
  for move in moves {
    for _ in 0..Int(move.ticks) {
      time += 100.0 / frames_a_second
      while F64(tape.latest().tick) < time and not tape.latest().is_over() {
        tape.record(move.pointer())
      }

      seen.push((time, Pose.at(tape, seen.size % 4, time)))
    }
  }

  while not tape.latest().is_over() { tape.record(Lure { lead: 5 * meter }) }
  for (instant, pose) in seen { expect Pose.at(tape, pose.pair.lane, instant) == pose }
}

import ../rules/tape_helpers { record, smoothly }
import ./plane { xy }

test "the rope is drawn straight while it pulls, and hangs while it's slack" {
  tape = record(tick => if 500 < tick < 600 { 0 } else { min(smoothly(tick), 250) })
  var taut = 0, slack = 0
  for tick in 0..tape.frames.size {
    pose = Pose.at(tape, 0, F64(tick))
    places = course(pose, xy(0.0, 1.2))
    dip = (places[0].height + places[pieces].height) / 2.0 - places[pieces / 2].height
    if pose.pair.rope.pull > 0 {
      expect dip.abs() < 1e-9
      taut += 1
    } else if pose.pair.rope.stretch() < 0 {
      expect dip > 1e-4
      slack += 1
    }
  }

  expect taut > 100 and slack > 100
}

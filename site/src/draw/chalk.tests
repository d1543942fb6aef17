import ../rules/tape_helpers { Outing, record_outing }

// A trail whose x is the tick.
fn ticks_of(tape: Tape) -> List<Point> {
  List.filled_by(tape.frames.size, tick => xy(F64(tick), 0.0))
}

test "a step of the trail is red exactly when rope slid in it" (outing: Outing) {
  tape = record_outing(outing)
  stretches = slides(tape, ticks_of(tape))
  sliding = tape.frames.filter(frame => frame.player().rope.slip > 0).map(frame => F64(frame.tick))
  expect stretches.flat_map(stretch => stretch[1..].map(point => point.x)) == sliding
  expect stretches.all(
    stretch => stretch[stretch.size - 1].x - stretch[0].x == F64(stretch.size - 1)
  )
}

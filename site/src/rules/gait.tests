import ./tape_helpers { Move, Outing, record, record_moves, record_outing, smoothly }
import ./tape { Tape }
import ./units { second }

// `keeps_grip` would let a runner glide along with both feet just clear of the grass. So this
// follows one foot through a race, given how far along its runner is at each tick.
fn expect_real_steps(foot: [Foot], runner: [Int]) {
  expect foot[0].is_down()
  var began = 0
  for tick in 1..foot.size {
    (was_down, is_down) = (foot[tick - 1].is_down(), foot[tick].is_down())
    if not was_down { expect tick - began < second * 2 / 3 }
    if was_down == is_down { continue }

    // It's picked well up in each swing, and its runner passes over it while it's down. At a creep,
    // that may be only a few centimeters, but then it's down for long enough to see.
    if is_down {
      expect foot[began..tick].any(lifted => lifted.height >= 7 * centimeter)
    } else if began > 0 {
      expect runner[tick] - runner[began] >= 10 * centimeter or tick - began >= second / 4
    }

    began = tick
  }
}

fn expect_all_to_step(tape: Tape) {
  for lane in 0..4 {
    noses = tape.frames.map(frame => frame.pairs[lane].goat.nose.along)
    for i in 0..4 {
      expect_real_steps(tape.frames.map(frame => frame.pairs[lane].hooves.feet[i]), noses)
    }

    fists = tape.frames.map(frame => frame.pairs[lane].jockey.fist.along)
    for i in 0..2 {
      expect_real_steps(tape.frames.map(frame => frame.pairs[lane].feet.feet[i]), fists)
    }
  }
}

test "all eight runners take real steps through a whole race" {
  expect_all_to_step(record(smoothly))
}

test "all eight runners take real steps at any pace, from a creep to a bolt" {
  lead = each(1, 10, 40, 100, 200, 550)
  expect_all_to_step(record(_ => lead))
}

test "all eight runners take real steps however the pointer moves" (moves: List<Move>) {
  expect_all_to_step(record_moves(moves))
}

test "all eight runners take real steps on soft ground, with any rope" (outing: Outing) {
  expect_all_to_step(record_outing(outing))
}

test "a rival who loses his rope just short of the line takes real steps as his goat stops" {
  tape = record_outing(Outing {
    is_final: true,
    form: 0,
    tails: [304_800, 304_800, 304_800, 576_678],
    first_yard: 133,
    jump_tick: 14,
    lead: 8,
  })

  expect tape.latest().pairs[3].verdict == :alone
  expect_all_to_step(tape)
}

import ./tape_helpers { Jump, in_small_steps, record, record_jump }
import ./standings { time_of }
import ./units { centimeter, yard }

fn expect_the_line_at_her_nose(tape: Tape) {
  time = time_of(tape.latest().player()) else return
  best = BestRun(time, run_on(tape))
  for tick, frame in tape.frames {
    nose = frame.player().goat.nose.along
    expect best.line_at(tick) == (if 10 * tick < time { some(nose) } else { none })
  }
}

test "the line is where her nose was at each tick, until her time is up" {
  tape = record(in_small_steps)
  expect time_of(tape.latest().player()) == 19_214
  expect_the_line_at_her_nose(tape)
}

test "the line is where her nose was, for a finish in the stewards' last second" {
  tape = record(_ => 131)
  expect time_of(tape.latest().player()) == 44_776
  expect_the_line_at_her_nose(tape)
}

test "the line is where her nose was, for any finish, whenever the pointer jumps" (jump: Jump) {
  expect_the_line_at_her_nose(record_jump(jump))
}

test "between ticks the line moves smoothly, and it goes in the millisecond that it finishes" {
  run = run_on(record(in_small_steps))
  best = BestRun(19_214, run)
  expect best.meters_at(0.0) == 0.0
  for (time, along) in [(1000.25, (3 * run[1000] + run[1001]) / 4), (1921.39, finish_line)] {
    expect best.meters_at(time) is some(meters) and meters.is_near(in_meters(along), 0.02)
  }

  expect best.meters_at(1921.41) is none and best.meters_at(4800.0) is none
}

test "with no run, a best of 20 seconds goes at 11 yards a second" {
  best = BestRun(20_000, [])
  expect [0, 100, 1000, 2000].map(tick => best.line_at(tick))
    == [some(0), some(11 * yard), some(110 * yard), none]
}

test "an even pace arrives on time, whatever the best" (time: FinishTime) {
  best = BestRun(time, [])
  expect best.meters_at(F64(time) / 20.0) is some(half) and half.is_near(100.584, 0.001)
  expect best.meters_at(F64(time) / 10.0 - 0.001) is some(end) and end.is_near(201.168, 0.001)
}

test "a run that can't be that time's own is passed over for an even pace" {
  run = run_on(record(in_small_steps))
  var backward = copy run
  backward[500] = run[499] - 1
  for (time, stored) in [
    (19_214, backward),
    (19_214, run[..run.size - 1].list()),
    (19_214, run + [finish_line + yard]),
    (19_214, [-centimeter] + run[1..]),
    (19_214, run[..1] + [Int.max_value(), -Int.max_value()]),
    (19_214, run[..run.size - 1] + [Int.max_value()]),
    (19_213, run),
    (19_215, run),
    (20_000, run),
  ] {
    expect BestRun(time, stored) == BestRun(time, [])
  }

  expect BestRun(19_214, run) != BestRun(19_214, [])
}

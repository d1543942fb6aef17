// The player's best run, which the record line follows. Nothing in a race reads it.
import ./course { finish_line }
import ./pair { Verdict }
import ./race { FinishTime }
import ./tape { Tape }
import ./units { in_meters }

// A run is how far along her nose was at each tick, from the start until it had crossed the line.
pub fn run_on(tape: Tape) -> List<Int> {
  claim result.size <= tape.frames.size
  claim every tick, along in result { along == tape.frames[tick].player().goat.nose.along }

  // A real finish's run is never taken for a broken one.
  claim if tape.latest().player().verdict is :finished(time) { is_run_of(result, time) }

  var run = List<Int>()
  for tick, frame in tape.frames {
    invariant run.size == tick and every at, along in run { along == nose_at(tape, at) }
    invariant every at in 1..run.size { run[at - 1] <= run[at] }
    invariant tick == 0 or (run[0] == 0 and verdict_at(tape, tick - 1) == :running)

    proof verdict_stands(tape, tick, tape.frames.size - 1)
    proof ran_on(tape, tick)
    run.push(frame.player().goat.nose.along)
    if frame.player().verdict != :running { break }
  }

  run
}

spec fn nose_at(tape: Tape, tick: Int) -> Int { tape.frames[tick].player().goat.nose.along }

spec fn verdict_at(tape: Tape, tick: Int) -> Verdict { tape.frames[tick].player().verdict }

proof fn ran_on(tape: Tape, tick: Int) {
  require 0 <= tick < tape.frames.size
  claim tick == 0 or nose_at(tape, tick - 1) <= nose_at(tape, tick)
  claim if tick > 0
      and verdict_at(tape, tick - 1) == :running
      and verdict_at(tape, tick) is :finished(time) {
    (short, past) = (nose_at(tape, tick - 1), nose_at(tape, tick))
    short < finish_line <= past
      and time == 10 * (tick - 1) + 10 * (finish_line - short) / (past - short)
  }
}

proof fn verdict_stands(tape: Tape, from: Int, to: Int) {
  require 0 <= from <= to < tape.frames.size
  claim verdict_at(tape, from) == :running or verdict_at(tape, to) == verdict_at(tape, from)

  if from < to { verdict_stands(tape, from, to - 1) }
}

// Whether a run goes from the start to the finish, never backward, and would be given this time.
pub fn is_run_of(run: [Int], milliseconds: Int) -> Bool {
  if run.size < 2 or run[0] != 0 { return false }
  for tick in 1..run.size {
    invariant every earlier in 0..tick { run[earlier] >= 0 }

    if run[tick] < run[tick - 1] { return false }
  }

  (short, past) = (run[run.size - 2], run[run.size - 1])
  short < finish_line <= past
    and milliseconds == 10 * (run.size - 2) + 10 * (finish_line - short) / (past - short)
}

pub type BestRun { pub readonly milliseconds: FinishTime, run: List<Int> }
  // Whatever was stored, the line sets off from the start, and never goes backward.
  claim @run.size > 0 and @run[0] == 0
  claim every tick in 1..@run.size { @run[tick - 1] <= @run[tick] }
  // It's short of the finish until its time is up, and has reached it a tick later at most.
  claim 10 * (@run.size - 2) <= @milliseconds <= 10 * (@run.size - 1)
  claim @run[@run.size - 2] < finish_line <= @run[@run.size - 1]

// A best whose run is missing, or can't be its own, is run at an even pace.
pub fn BestRun.new(milliseconds: FinishTime, run: [Int]) -> BestRun {
  claim never panics
  claim result.milliseconds == milliseconds
  claim if is_run_of(run, milliseconds) {
    result.run == run
  } else {
    every tick, along in result.run { along == finish_line * 10 * tick / milliseconds }
  }

  if is_run_of(run, milliseconds) { return BestRun { milliseconds, run } }
  ticks = milliseconds.ceil_div(10)
  even = List.filled_by(ticks + 1, tick => finish_line * 10 * tick / milliseconds)
  BestRun { milliseconds, run: even }
}

// How far along the line is at a tick, until it reaches the finish.
pub fn BestRun.line_at(self, tick: Size) -> Int? {
  claim never panics
  claim (result is none) == (10 * tick >= @milliseconds)
  claim if result is some(along) { along == @run[tick] }

  if 10 * tick < @milliseconds { @run[tick] } else { none }
}

// The same in meters, for a picture, whose `time` may fall between two ticks.
pub fn BestRun.meters_at(self, time: F64) -> F64? {
  if 10.0 * time >= F64(@milliseconds) { return none }
  tick = time.floor().to_int() else panic("it's within the run")
  (before, after) = (in_meters(@run[tick]), in_meters(@run[tick + 1]))
  before + (after - before) * (time - time.floor())
}

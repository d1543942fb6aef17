// The player's best run, which the record line follows. Nothing in a race reads it.
import ./course { finish_line }
import ./tape { Tape }
import ./units { in_meters }

// A run is how far along her nose was at each tick, from the start until it had crossed the line.
pub fn run_on(tape: Tape) -> List<Int> {
  var run = List<Int>()
  for frame in tape.frames {
    run.push(frame.player().goat.nose.along)
    if frame.player().verdict != :running { break }
  }

  run
}

// Whether a run goes from the start to the finish, never backward, and would be given this time.
pub fn is_run_of(run: [Int], milliseconds: Int) -> Bool {
  if run.size < 2 or run[0] != 0 { return false }
  for tick in 1..run.size {
    if run[tick] < run[tick - 1] { return false }
  }

  (short, past) = (run[run.size - 2], run[run.size - 1])
  short < finish_line <= past
    and milliseconds == 10 * (run.size - 2) + 10 * (finish_line - short) / (past - short)
}

// No race could give a time outside these.
pub type BestTime = Int where 10_000 <= it <= 45_000

pub type BestRun { pub readonly milliseconds: BestTime, run: List<Int> }

// A best whose run is missing, or can't be its own, is run at an even pace.
pub fn BestRun.new(milliseconds: BestTime, run: [Int]) -> BestRun {
  if is_run_of(run, milliseconds) { return BestRun { milliseconds, run } }
  ticks = milliseconds.ceil_div(10)
  even = List.filled_by(ticks + 1, tick => finish_line * 10 * tick / milliseconds)
  BestRun { milliseconds, run: even }
}

// How far along the line is at a tick, until it reaches the finish.
pub fn BestRun.line_at(self, tick: Size) -> Int? {
  if 10 * tick < @milliseconds { @run[tick] } else { none }
}

// The same in meters, for a picture, whose `time` may fall between two ticks.
pub fn BestRun.meters_at(self, time: F64) -> F64? {
  if 10.0 * time >= F64(@milliseconds) { return none }
  tick = time.floor().to_int() else panic("it's within the run")
  (before, after) = (in_meters(@run[tick]), in_meters(@run[tick + 1]))
  before + (after - before) * (time - time.floor())
}

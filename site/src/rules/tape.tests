import ./pair { Verdict }
import ./tape_helpers { record, smoothly }

test "the tape has each tick with its pointer, and stops when the coverage does" {
  var tape = record(smoothly)
  expect tape.frames.size == 2152 and tape.frames[301].pointer.lead == 2_600_000
  tape.record(Lure {})
  expect tape.frames.size == 2152
}

// The smooth race takes 1851 ticks, and here it follows a wait on the line.
fn verdict_after_waiting(ticks: Int) -> Verdict {
  record(tick => if tick < ticks { 0 } else { smoothly(tick - ticks) }).outcome().player().verdict
}

// The stewards allow the last tick of their 45 seconds, and no more.
test verdict_after_waiting {
  2649 => :finished(44_996)
  2650 => :running
}

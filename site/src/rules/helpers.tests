import ./goat { Lure }
import ./tape { Tape }
import ./units { centimeter }

// Records a whole race. For each tick, `lead` says how many centimeters ahead the pointer is.
pub fn record(lead: fn(Int) -> Int) -> Tape {
  var tape = Tape(1, Lure {})
  while not tape.latest().is_over() {
    tape.record(Lure { lead: lead(tape.latest().tick) * centimeter })
  }

  tape
}

// This finishes in 18.506 seconds with the whole tail.
pub fn smoothly(tick: Int) -> Int { min(60 + tick * 2 / 3, min(260 + tick / 8, 410)) }

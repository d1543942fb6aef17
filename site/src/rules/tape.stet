// Every tick of a race, as it happened. The live picture and the replay are both drawn from it.
import ./goat { Lure }
import ./pair { runs_on }
import ./race { Race, is_in_time, keeps_result }
import ./tactics { Tactic }
import ./terms { Terms }

pub type Tape { pub readonly frames: List<Race>, tactics: List<Tactic> }
  claim @frames.size > 0 and every tick, frame in @frames { frame.tick == tick }
  // It begins at the start, and nothing is added once the race is over.
  claim identical(@frames[0], Race(@frames[0].terms, @frames[0].pointer))
  claim every tick in 0..@frames.size - 1 { not @frames[tick].is_over() }
  // Each frame is what the rules make of the one before it, and of the pointer that it shows.
  claim every tick in 1..@frames.size {
    identical(@frames[tick], @frames[tick - 1].next(@frames[tick].pointer, @tactics))
  }
  // The player's goat sets off from the line, and is timed by where her nose was at each tick.
  claim @frames[0].player().goat.nose.along == 0
  claim every tick in 1..@frames.size {
    runs_on(@frames[tick - 1].player(), @frames[tick].player(), tick - 1)
  }
  // The player never has a time of more than 45 seconds.
  claim every frame in @frames { is_in_time(frame.player()) }

pub fn Tape.new(terms: Terms, pointer: Lure) -> Tape {
  Tape { frames: [Race(terms, pointer)], tactics: tactics.draw(terms) }
}

pub fn Tape.latest(self) -> read Race { @frames[@frames.size - 1] }

// The frame that's showing `time` ticks from the start.
pub fn Tape.frame_at(self, time: F64) -> read Race {
  claim identical(result, @frames[result.tick])
  claim if time.floor().to_int() is some(tick) and 0 <= tick < @frames.size { result.tick == tick }

  @frames[time.floor().to_int_clamped(0, @frames.size - 1)]
}

// Whether `later` has every frame of `earlier`, just as it was.
pub spec fn continues(earlier: Tape, later: Tape) -> Bool {
  later.frames.size >= earlier.frames.size
    and every tick, frame in earlier.frames { identical(later.frames[tick], frame) }
}

// Runs the race for one more tick, unless it's over.
pub fn Tape.record(edit self, pointer: Lure) {
  claim @frames.size == old @frames.size + (if old @latest().is_over() { 0 } else { 1 })
  claim old @latest().is_over() or @latest().pointer == pointer

  // Nothing that's on the tape is ever changed.
  claim every tick in 0..old @frames.size { identical(@frames[tick], (old @frames)[tick]) }

  if @latest().is_over() { return }
  @frames.push(@latest().next(pointer, @tactics))
}

// How the race ends for everyone, including rivals who finish after the tape does.
pub fn Tape.outcome(self) -> Race {
  claim keeps_result(@latest(), result)
  claim is_in_time(result.player())

  @latest().played_out(@tactics)
}

import ./tape_helpers { record, smoothly }
import ./tape { Tape }

// How often a lost inch, a bleat and a finish are heard.
fn heard(tape: Tape) -> List<Int> {
  var cues = List<Cue>()
  for tick in 1..tape.frames.size {
    cues.append(between(tape.frames[tick - 1].player(), tape.frames[tick].player()))
  }

  [Cue.inch_lost, Cue.bleat, Cue.finish].map(kind => cues.count(cue => cue == kind))
}

expect heard(record(smoothly)) == [0, 1, 1]
expect heard(record(_ => 550)) == [36, 1, 0]

import ./pointers { record, smoothly }
import ./tape { Tape }

fn topics(tape: Tape) -> List<Topic> {
  var commentary = Commentary {}, said: List<Topic> = [:off]
  for frame in tape.frames {
    commentary.watch(frame)
    if said.last() != commentary.topic { said.push(commentary.topic) }
  }

  said
}

test "a smooth win is called without any alarm" {
  expect topics(record(smoothly))
    is [:off, :building, :flying, :level(_), :floating, :closing, :won]
}

test "trouble with the rope doesn't wait its turn" {
  expect topics(record(_ => 550)) == [:off, :sliding, :last_inches, :dropped]
}

test "a rope that's dropped just short of the line is no finish" {
  said = topics(record(tick => if tick < 1550 { smoothly(tick) } else { 550 }))
  expect said[said.size - 2..] == [:dropped, :alone]
}

expect topics(record(_ => 0)) == [:off, :staring, :out_of_time]

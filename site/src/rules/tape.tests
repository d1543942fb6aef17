import ./pointers { record, smoothly }

test "the tape has each tick with its pointer, and stops when the coverage does" {
  var tape = record(smoothly)
  expect tape.frames.size == 2152 and tape.frames[301].pointer.lead == 2_600_000
  tape.record(Lure {})
  expect tape.frames.size == 2152
}

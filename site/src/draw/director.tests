import ../rules/goat { Lure }
import ../rules/highlights
import ../rules/pointers { Jump, Move, record, record_jump, smoothly }
import ../rules/tape { Tape }
import ./lure_figure { kept_in_view, point_of }
import ./plane { xy }

const snatch = Highlight { kind: :snatch, tick: 300, analysis: "" }
const drop = Highlight { kind: :drop, tick: 340, analysis: "" }

test "highlights that overlap share the time between them" {
  both = [snatch, drop]
  expect cue(both, snatch) == 250 and cue(both, drop) == 321
  expect discussed(both, 249.0) is none and discussed(both, 320.0) == snatch
  expect featured(both, 391.0) is none and discussed(both, 391.0) == drop
}

fn expect_each_to_be_called_up(jump: Jump) {
  reel = highlights.find(record_jump(jump))
  called_up = reel.map(highlight => discussed(reel, F64(cue(reel, highlight)))?.kind)
  expect called_up == reel.map(highlight => some(highlight.kind))
}

test "the tow can be called up when it comes in the very middle of a snatch" {
  expect_each_to_be_called_up(Jump { tick: 200, lead: 450 })
}

test "so can every highlight, whenever the pointer jumps" (jump: Jump) {
  expect_each_to_be_called_up(jump)
}

const windows = [xy(2560.0, 1080.0), xy(1100.0, 700.0), xy(390.0, 800.0)]

test "an ordinary race keeps its cuts, and only the tow is shown by the live camera" {
  tape = record(tick => if tick < 200 { 0 } else { smoothly(tick - 200) })
  (reel, size) = (highlights.find(tape), windows[each(0..3)])
  live_scale = Camera.tracking(size, 0.0).scale
  cuts = reel.filter(highlight => shot(tape, reel, size, F64(highlight.tick)).scale != live_scale)
  expect cuts.map(highlight => highlight.kind) == [:start, :stare, :flight, :finish]
}

fn expect_whole_trail_in_every_shot(tape: Tape, size: Point) {
  reel = highlights.find(tape)
  for tick in 0..tape.frames.size by 10 {
    if featured(reel, F64(tick)) is none { continue }
    nose = in_meters(tape.frames[tick].player().goat.nose.along)
    camera = shot(tape, reel, size, F64(tick))
    for frame in tape.frames[..tick + 1] {
      point = point_of(camera, nose, frame.pointer)
      expect 0.0 <= point.x <= size.x and 0.0 <= point.y <= size.y
      if frame.player().verdict != :running { break }
    }
  }
}

test "every shot has the whole trail in it, whenever the pointer jumps" (jump: Jump) {
  expect_whole_trail_in_every_shot(record_jump(jump), windows[each(0..3)])
}

test "so it does however the pointer wanders over the picture" (moves: List<Move>) {
  var tape = Tape(1, Lure {})
  for move in moves {
    for _ in 0..Int(move.ticks) { tape.record(kept_in_view(move.pointer())) }
  }

  expect_whole_trail_in_every_shot(tape, windows[each(0..3)])
}

import ../rules/highlights
import ../rules/pointers { Jump, Move, record, record_jump, smoothly }
import ../rules/tape { Tape }
import ./chalk
import ./lure_figure { point_of }
import ./screen { Screen }
import ./shots { extremities, is_plain_to_see, record_wandering, screens }

const snatch = Highlight { kind: :snatch, tick: 300, analysis: "" }
const drop = Highlight { kind: :drop, tick: 340, analysis: "" }

test "highlights that overlap share the time between them" {
  both = [snatch, drop]
  expect cue(both, snatch) == 250 and cue(both, drop) == 321
  expect discussed(both, 249.0) is none and discussed(both, 320.0) == snatch
  expect featured(both, 391.0) is none and discussed(both, 391.0) == drop
}

fn expect_each_to_be_called_up(jump: Jump) {
  reel = highlights.find(record_jump(jump))
  called_up = reel.map(highlight => discussed(reel, F64(cue(reel, highlight)))?.kind)
  expect called_up == reel.map(highlight => some(highlight.kind))
}

test "the tow can be called up when it comes in the very middle of a snatch" {
  expect_each_to_be_called_up(Jump { tick: 200, lead: 450 })
}

test "so can every highlight, whenever the pointer jumps" (jump: Jump) {
  expect_each_to_be_called_up(jump)
}

test "an ordinary race keeps its cuts, and only the tow is shown by the live camera" {
  tape = record(tick => if tick < 200 { 0 } else { smoothly(tick - 200) })
  (reel, size) = (highlights.find(tape), screens[each(0..3)].size)
  live_scale = Camera.tracking(size, 0.0).scale
  cuts = reel.filter(highlight => shot(tape, reel, size, F64(highlight.tick)).scale != live_scale)
  expect cuts.map(highlight => highlight.kind) == [:start, :stare, :flight, :finish]
}

fn expect_nothing_hidden_in_any_shot(tape: Tape, screen: Screen) {
  (reel, width) = (highlights.find(tape), chalk.line_width(screen.size))
  for tick in 0..tape.frames.size by 10 {
    if featured(reel, F64(tick)) is none and tick % 100 != 0 { continue }
    pose = Pose.at(tape, player_lane, F64(tick))
    camera = shot(tape, reel, screen.size, F64(tick))
    var trail = List<Point>()
    for frame in tape.frames[..tick + 1] {
      trail.push(point_of(camera, pose.goat.spot.along, frame.pointer))
      if frame.player().verdict != :running { break }
    }

    expect trail.all(point => is_plain_to_see(screen, point, width))
    expect is_plain_to_see(screen, trail[trail.size - 1], 4.5 * width)
    expect extremities(camera, pose).all(point => is_plain_to_see(screen, point, 0.0))
    for i, highlight in reel {
      point = trail.get(highlight.tick) else continue
      expect is_plain_to_see(screen, chalk.label_for(point, i + 1, width), 2.9 * width)
    }
  }
}

test "every shot shows the pair, the trail, its ring and its marks, whenever the pointer jumps" (
  jump: Jump,
) {
  expect_nothing_hidden_in_any_shot(record_jump(jump), screens[each(0..screens.size)])
}

test "so it does however the pointer wanders over the picture" (moves: List<Move>) {
  expect_nothing_hidden_in_any_shot(record_wandering(moves), screens[each(0..screens.size)])
}

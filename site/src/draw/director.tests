import ../rules/highlights
import ../rules/tape_helpers {
  Jump, Move, Outing, record, record_jump, record_outing, record_with_height, smoothly,
}
import ../rules/tape { Tape }
import ./chalk
import ./lure_figure { point_of }
import ./plane { Point }
import ./screen { Screen }
import ./shot_helpers {
  ScreenNumber, extremities, is_plain_to_see, record_wandering, screens, with_gap,
}

const snatch = Highlight { kind: :snatch, tick: 300, analysis: "" }
const drop = Highlight { kind: :drop, tick: 340, analysis: "" }

test "highlights that overlap share the time between them" {
  both = [snatch, drop]
  expect cue(both, snatch) == 250 and cue(both, drop) == 321
  expect discussed(both, 249.0) is none and discussed(both, 320.0) == snatch
  expect featured(both, 391.0) is none and discussed(both, 391.0) == drop
}

fn expect_each_to_be_called_up(tape: Tape) {
  reel = highlights.find(tape)
  called_up = reel.map(highlight => discussed(reel, F64(cue(reel, highlight)))?.kind)
  expect called_up == reel.map(highlight => some(highlight.kind))
}

test "the tow can be called up when it comes in the very middle of a snatch" {
  expect_each_to_be_called_up(record_jump(Jump { tick: 200, lead: 450 }))
}

test "every highlight can be called up, whenever the pointer jumps" (jump: Jump) {
  expect_each_to_be_called_up(record_jump(jump))
}

test "an ordinary race keeps its cuts, and only the tow is shown by the live camera" {
  tape = record(tick => if tick < 200 { 0 } else { smoothly(tick - 200) })
  (reel, screen) = (highlights.find(tape), screens[each(0..4)])
  live_scale = Camera.tracking(screen.size, 0.0).scale
  cuts = reel.filter(highlight => shot(tape, reel, screen, F64(highlight.tick)).scale != live_scale)
  expect cuts.map(highlight => highlight.kind) == [:start, :stare, :flight, :finish]
}

test "a level trail keeps the runners within a tenth of their size in each camera" {
  tape = record(smoothly)
  (reel, screen) = (highlights.find(tape), screens[each(0..4)])
  live_scale = Camera.tracking(screen.size, 0.0).scale
  for i, zoom in [1.4, 1.0, 1.12, 0.9] {
    expect (shot(tape, reel, screen, F64(reel[i].tick)).scale / live_scale / zoom).is_near(1.0, 0.1)
  }
}

fn expect_nothing_hidden_in_any_shot(tape: Tape, screen: Screen) {
  (reel, width) = (highlights.find(tape), chalk.line_width(screen.size))
  for tick in 0..tape.frames.size by 10 {
    if featured(reel, F64(tick)) is none and tick % 100 != 0 { continue }
    pose = Pose.at(tape, player_lane, F64(tick))
    camera = shot(tape, reel, screen, F64(tick))
    var trail = List<Point>()
    for frame in tape.frames[..tick + 1] {
      trail.push(point_of(camera, pose.goat.spot.along, frame.pointer))
      if frame.player().verdict != :running { break }
    }

    expect trail.all(point => is_plain_to_see(screen, point, width))
    expect is_plain_to_see(screen, trail[trail.size - 1], 4.5 * width)
    expect extremities(camera, pose).all(point => is_plain_to_see(screen, point, 0.0))
    marks = chalk.marks(screen, trail, reel)
    expect marks.size == reel.count(highlight => highlight.tick <= tick)
    for i, mark in marks {
      expect mark.point == trail[reel[i].tick] and is_plain_to_see(screen, mark.label, 2.9 * width)
      expect marks[..i].all(other => (other.label - mark.label).length() >= 5.8 * width)
    }
  }
}

test "every shot shows the pair, the trail, its ring and its marks, whenever the pointer jumps" (
  jump: Jump,
  screen: ScreenNumber,
) {
  expect_nothing_hidden_in_any_shot(record_jump(jump), screens[screen])
}

test "no shot hides the pair or the chalk when the gap is under the clock" (
  jump: Jump,
  screen: ScreenNumber,
) {
  expect_nothing_hidden_in_any_shot(record_jump(jump), with_gap(screens[screen]))
}

test "no shot hides the pair or the chalk on soft ground and a short rope, and the patch can be called up" (
  outing: Outing,
  screen: ScreenNumber,
) {
  tape = record_outing(outing)
  expect_nothing_hidden_in_any_shot(tape, screens[screen])
  expect_each_to_be_called_up(tape)
}

test "no shot hides the pair or the chalk, however the pointer wanders over the picture" (
  moves: List<Move>,
) {
  expect_nothing_hidden_in_any_shot(record_wandering(moves), screens[each(0..screens.size)])
}

test "no shot hides the pair or the chalk when the pointer has been to every limit, and she bolts" {
  corners = [(-530, -235), (-530, 375), (550, 375), (550, -235)]
  tape = record_with_height(
    tick => if tick < 1500 and tick >= 80 {
      smoothly(tick - 80)
    } else {
      corners[min(tick / 40, 3)].0
    },
    tick => corners[min(tick / 40, 3)].1,
  )
  expect not tape.latest().player().rope.is_held()
  expect_nothing_hidden_in_any_shot(tape, screens[each(0..screens.size)])
}

test "a window whose panels leave no room keeps the live picture" {
  (tape, screen) = (record(smoothly), Screen { ..screens[3], desk: screens[3].whole() })
  expect shot(tape, [], screen, 0.0) == Camera.tracking(screen.size, 0.0)
}

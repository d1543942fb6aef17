import ../rules/course { lane_count }
import ../rules/highlights
import ../rules/tape_helpers { Jump, Move, Outing, record_jump, record_outing }
import ../rules/tape { Tape }
import ./chalk
import ./director
import ./lure_figure
import ./shot_helpers { ScreenNumber, extremities, record_wandering, screens }

fn expect_it_to_cover_no_runner(tape: Tape, screen: Screen) {
  reel = highlights.find(tape)
  for tick in 0..tape.frames.size by 70 {
    // Only a canvas can measure words, and this is about the size that it finds.
    words = director.discussed(reel, F64(tick))?.kind.thought else panic("she's always thinking")
    radius = xy(5.0 + 1.3 * F64(words.char_count()), 8.0) * chalk.line_width(screen.size)
    camera = director.shot(tape, reel, screen, F64(tick))
    poses = List.filled_by(lane_count, lane => Pose.at(tape, lane, F64(tick)))
    runners = poses.flat_map(pose => extremities(camera, pose))
    trail = lure_figure.trail(camera, poses[0].goat.spot.along, tape, F64(tick))
    bubble = place(camera, screen, poses, Area.around(trail), radius) else {
      // Only in the smallest windows can the runners leave it no room.
      expect min(screen.size.x, screen.size.y) == 320.0
      continue
    }

    area = Area.centered(bubble.center, radius)
    expect not runners.any(point => area.contains(Area.around([point])))
    expect bubble.dots.all(dot => runners.all(point => (point - dot.center).length() > dot.radius))
    expect screen.whole().contains(area) and not screen.panels().any(panel => panel.overlaps(area))
  }
}

test "her thought covers no runner, and no panel covers it, whenever the pointer jumps" (
  jump: Jump,
  screen: ScreenNumber,
) {
  expect_it_to_cover_no_runner(record_jump(jump), screens[screen])
}

test "her thought is clear of the runners and the panels, however the pointer wanders" (
  moves: List<Move>,
  screen: ScreenNumber,
) {
  expect_it_to_cover_no_runner(record_wandering(moves), screens[screen])
}

test "her thought is clear of the runners and the panels on soft ground and a short rope" (
  outing: Outing,
  screen: ScreenNumber,
) {
  expect_it_to_cover_no_runner(record_outing(outing), screens[screen])
}

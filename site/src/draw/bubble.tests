import ../rules/course { lane_count }
import ../rules/highlights
import ../rules/pointers { Jump, Move, record_jump }
import ../rules/tape { Tape }
import ./area { Area }
import ./chalk
import ./director
import ./screen { Screen }
import ./shots { ScreenNumber, extremities, record_wandering, screens }

fn expect_it_to_cover_no_runner(tape: Tape, screen: Screen) {
  reel = highlights.find(tape)

  // This is the size of her longest thought.
  radius = xy(34.0, 8.0) * chalk.line_width(screen.size)
  for tick in 0..tape.frames.size by 70 {
    camera = director.shot(tape, reel, screen, F64(tick))
    poses = List.filled_by(lane_count, lane => Pose.at(tape, lane, F64(tick)))
    runners = poses.flat_map(pose => extremities(camera, pose))
    bubble = place(camera, poses[0], radius)
    area = Area.centered(bubble.center, radius)
    expect not runners.any(point => area.contains(Area.around([point])))
    expect bubble.dots.all(dot => runners.all(point => (point - dot.center).length() > dot.radius))
    expect screen.whole().contains(area) and not screen.panels().any(panel => panel.overlaps(area))
  }
}

test "her thought covers no runner, and no panel covers it, whenever the pointer jumps" (
  jump: Jump,
  screen: ScreenNumber,
) {
  expect_it_to_cover_no_runner(record_jump(jump), screens[screen])
}

test "so it is however the pointer wanders" (moves: List<Move>, screen: ScreenNumber) {
  expect_it_to_cover_no_runner(record_wandering(moves), screens[screen])
}

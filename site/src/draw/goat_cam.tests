import ../rules/tape_helpers { Outing, record_outing }
import ./pose { Pose }
import ./shot_helpers { ScreenNumber, screens }

test "the goat cam is never on a runner or under the graphics" (
  outing: Outing,
  number: ScreenNumber,
) {
  (tape, screen) = (record_outing(outing), screens[number])
  for tick in 0..tape.frames.size by 10 {
    poses = List.filled_by(4, lane => Pose.at(tape, lane, F64(tick)))
    camera = Camera.tracking(screen.size, poses[player_lane].goat.spot.along)
    inset = area(camera)
    expect screen.whole().contains(inset) and inset.right - inset.left >= 75.0
    expect not (screen.graphics + poses.flat_map(pose => pose.areas(camera))).any(
      other => other.overlaps(inset)
    )
  }
}

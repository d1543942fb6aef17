// The whole picture at one instant of a tape, whether that's live or in the replay.
import ../rules/best_run { BestRun }
import ../rules/course { lane_count }
import ../rules/race { player_lane }
import ../rules/tape { Tape }
import ../rules/units { meter }
import ./camera { Camera, far_rail }
import ./crowd
import ./goat_figure
import ./island
import ./jockey_figure
import ./paint { Pen }
import ./pose { Pose }
import ./record_line
import ./rope_figure
import ./sprinter { Sprinter }
import ./track
import ./turf

// `time` is in ticks of the tape. `seconds` moves only what's no part of the race, such as the sea.
// A panel hides the picture from `floor` down.
pub fn draw(
  pen: Pen,
  camera: Camera,
  tape: Tape,
  best: BestRun?,
  time: F64,
  seconds: F64,
  floor: F64,
) {
  island.draw(pen, camera, seconds)
  crowd.draw(pen, camera, seconds)

  // A little sea haze sets the runners off from the crowd.
  paint.box(pen, "#dff3ff24", 0.0, 0.0, camera.size.x, camera.on_grass(0.0, far_rail).y)
  track.draw(pen, camera, tape.latest().terms.patch)
  if best is some(run) { record_line.draw(pen, camera, run, time, floor) }
  for lane in reverse 0..lane_count {
    turf.draw(pen, camera, tape, lane, time)
    pose = Pose.at(tape, lane, time)
    body = Sprinter(pose, pose.jockey.feet_seen_by(camera))
    jockey_figure.draw(pen, camera, pose, body)
    goat_figure.draw(pen, camera, pose, gaze(tape, pose, time), seconds)
    rope_figure.draw(pen, camera, pose, body.rope_arm.hand)
    jockey_figure.draw_fist(pen, camera, pose, body)
  }
}

// The player's goat keeps her eye on the pointer.
fn gaze(tape: Tape, pose: Pose, time: F64) -> F64 {
  if pose.pair.lane != player_lane or pose.pair.verdict != :running { return 0.0 }
  pointer = tape.frame_at(time).pointer
  F64(pointer.height).atan2(F64(max(pointer.lead, meter))).clamp(-0.5, 0.5)
}

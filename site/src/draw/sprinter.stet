// The joints of a jockey's body, in meters from the grass under his fist.
import math { pi }
import ../rules/course { finish_line }
import ../rules/styles { effort_of, jockey_hip }
import ../rules/units { as_fraction, in_meters }
import ./plane { Point, ease, joint, mix, polar, wave, xy }
import ./pose { Pose }

const leg_bone = 0.47
const foot_length = 0.17
const arm_bone = 0.31
const standing_hip = xy(jockey_hip, 0.95)

pub data Leg { knee: Point, ankle: Point, ball: Point }
pub data Arm { elbow: Point, hand: Point }

pub data Sprinter {
  hip: Point,
  shoulder: Point,
  // How far his back is from upright, in radians.
  lean: F64,
  far_leg: Leg,
  near_leg: Leg,
  free_arm: Arm,
  rope_arm: Arm,
}

pub fn Sprinter.new(pose: Pose, feet: [Point]) -> Sprinter {
  (effort, open) = (effort_of(pose.pair.jockey), as_fraction(pose.pair.jockey.stride))

  // He's lowest while a foot is down, and floats higher between steps as his stride opens.
  float = (0.022 * effort + 0.06 * open) * (1.0 - wave(2.0 * pose.jockey.phase + 0.15))
  hip = xy(
    jockey_hip,
    min(standing_hip.y - 0.04 * (effort - open) + float, highest_hip(pose, feet)),
  )
  lean = 0.28 + 0.08 * effort - 0.13 * open
  shoulder = hip + polar(0.5, pi / 2.0 - lean)
  Sprinter {
    hip,
    shoulder,
    lean,
    far_leg: Leg.reaching(hip, feet[0]),
    near_leg: Leg.reaching(hip, feet[1]),
    free_arm: Arm.reaching(shoulder, free_hand(pose, shoulder)),
    rope_arm: Arm.reaching(
      shoulder,
      xy(0.0, 1.22 + float / 2.0).toward(swinging_hand(pose, shoulder, 0.5), looseness(pose)),
    ),
  }
}

// Goes from 0 to 1 in the half second after the rope leaves his hand.
pub fn looseness(pose: Pose) -> F64 { ease(F64(pose.pair.rope.loose_for) / 50.0) }

// His hips stay low enough to reach a foot that's down. The limit eases as the foot rises.
fn highest_hip(pose: Pose, feet: [Point]) -> F64 {
  var highest = F64.infinity()
  for i, ball in feet {
    ankle = ball + instep_of(ball)
    drop = max((2.0 * leg_bone).powi(2) - (ankle.x - jockey_hip).powi(2), 0.0).sqrt()
    highest = min(highest, ankle.y + drop + 3.0 * pose.jockey.feet[i].height)
  }

  highest
}

// From the ball of a foot to its ankle. His heel lifts as the foot passes behind him, and never
// sinks into the grass.
fn instep_of(ball: Point) -> Point {
  polar(foot_length, min((standing_hip - ball).angle().abs() + 0.8, 2.6))
}

fn Leg.reaching(hip: Point, ball: Point) -> Leg {
  instep = instep_of(ball)
  wanted = ball + instep - hip

  // A foot that's flung further than the leg can go is drawn in. One that's down never is.
  ankle = hip + wanted * min(2.0 * leg_bone / wanted.length(), 1.0)
  Leg { knee: joint(hip, ankle, leg_bone, 1.0), ankle, ball: ankle - instep }
}

fn Arm.reaching(shoulder: Point, hand: Point) -> Arm {
  Arm { elbow: joint(shoulder, hand, arm_bone, -1.0), hand }
}

// Once he has finished, he salutes the crowd.
fn free_hand(pose: Pose, shoulder: Point) -> Point {
  swinging = swinging_hand(pose, shoulder, 0.0)
  if pose.pair.verdict is not :finished(_) { return swinging }
  raised = ease((pose.goat.spot.along - in_meters(finish_line)) / 5.0)
  swinging.toward(shoulder + polar(0.58, mix(-0.5, 1.1, raised)), raised)
}

// An arm swings against the leg on its own side.
fn swinging_hand(pose: Pose, shoulder: Point, lag: F64) -> Point {
  effort = effort_of(pose.pair.jockey)
  upper = -1.8 - mix(0.2, 1.1, effort) * wave(pose.jockey.phase - lag + 0.42)
  shoulder + polar(arm_bone, upper) + polar(arm_bone, upper + mix(0.9, 1.55, effort))
}

// A jockey, barefoot, in his stable's silks and white shorts.
import browser
import ../rules/roster { Entry }
import ../rules/styles { effort_of }
import ./camera { Camera }
import ./paint {
  Pen, blob, box, disc, in_meters_at, inside_that, limb, line, oval, polygon, turned,
}
import ./plane { Point, wave, xy }
import ./pose { Pose }
import ./sprinter { Arm, Leg, Sprinter }

// In the order of the lanes.
pub table Skin | lit: Str  | shaded: Str {
  baptiste     | "#7a4828" | "#573119"
  quashie      | "#5e3620" | "#412414"
  sandy        | "#94603a" | "#6e4426"
  moore        | "#6a3e26" | "#4a2a18"
}

const hair = "#17110f"

pub fn draw(pen: Pen, camera: Camera, pose: Pose, body: Sprinter) {
  (skin, entry) = (Skin.all[pose.pair.lane], roster.in_lane(pose.pair.lane))
  flutter = effort_of(pose.pair.jockey) * (0.04 + 0.02 * wave(4.0 * pose.jockey.phase))
  spot = pose.jockey.spot
  in_meters_at(pen, camera.project(spot), camera.scale_at(spot.across), () => {
    oval(pen, "#10381a44", xy(body.hip.x, 0.0), 0.5, 0.065)
    arm(pen, skin.shaded, entry.trim, body.shoulder, body.free_arm)
    leg(pen, skin.shaded, "#cfd6dc", body.hip, body.far_leg)
    leg(pen, skin.lit, "#ffffff", body.hip, body.near_leg)
    turned(pen, body.shoulder, -body.lean / 3.0, () => head(pen, skin, entry))
    turned(pen, body.hip, -body.lean, () => silks(pen, entry, flutter))
    arm(pen, skin.lit, entry.trim, body.shoulder, body.rope_arm)
  })
}

// His fist is drawn again over the rope, which runs through it.
pub fn draw_fist(pen: Pen, camera: Camera, pose: Pose, body: Sprinter) {
  spot = pose.jockey.spot
  in_meters_at(pen, camera.project(spot), camera.scale_at(spot.across), () => {
    disc(pen, Skin.all[pose.pair.lane].lit, body.rope_arm.hand, 0.05)
  })
}

fn leg(pen: Pen, skin: Str, shorts: Str, hip: Point, joints: Leg) {
  Leg { knee, ankle, ball } = joints
  (thigh, calf) = (hip.toward(knee, 0.5), knee.toward(ankle, 0.3))
  limb(pen, skin, thigh, 0.086, knee, 0.054)
  limb(pen, skin, knee, 0.052, calf, 0.062)
  limb(pen, skin, calf, 0.062, ankle, 0.03)
  bare_foot(pen, skin, ankle, ball)
  turned(pen, hip, (knee - hip).angle(), () => {
    disc(pen, shorts, xy(0.0, 0.0), 0.118)
    polygon(pen, shorts, [xy(0.0, 0.118), xy(0.27, 0.102), xy(0.27, -0.102), xy(0.0, -0.118)])
  })
}

fn bare_foot(pen: Pen, skin: Str, ankle: Point, ball: Point) {
  pad = ball + xy(0.0, 0.022)
  slope = (pad - ankle).angle()
  turned(pen, pad, slope, () => {
    limb(pen, "#d5a07a", xy(-0.172, -0.038), 0.03, xy(0.0, -0.004), 0.02)
    limb(pen, skin, xy(-0.165, -0.018), 0.041, xy(0.0, 0.002), 0.02)
  })

  // His toes lie flat on the grass, and point once they've left it.
  turned(pen, pad, slope * (ball.y * 6.0).clamp(0.0, 1.0), () => {
    limb(pen, skin, xy(0.0, 0.0), 0.021, xy(0.055, -0.006), 0.015)
  })
}

fn arm(pen: Pen, skin: Str, sleeve: Str, shoulder: Point, joints: Arm) {
  biceps = shoulder.toward(joints.elbow, 0.5)
  limb(pen, skin, biceps, 0.056, joints.elbow, 0.04)
  limb(pen, skin, joints.elbow, 0.044, joints.hand, 0.027)
  disc(pen, skin, joints.hand, 0.047)
  limb(pen, sleeve, shoulder, 0.072, shoulder.toward(joints.elbow, 0.28), 0.066)
}

// This is drawn from his shoulder.
fn head(pen: Pen, skin: Skin, entry: Entry) {
  limb(pen, skin.shaded, xy(0.0, 0.03), 0.058, xy(0.025, 0.18), 0.05)
  oval(pen, hair, xy(0.025, 0.275), 0.112, 0.105)
  blob(pen, skin.lit, [
    xy(0.0, 0.32), xy(0.15, 0.35), xy(0.148, 0.22), xy(0.15, 0.1), xy(0.05, 0.125), xy(-0.04, 0.2),
  ])
  limb(pen, skin.lit, xy(0.13, 0.255), 0.012, xy(0.146, 0.218), 0.018)
  oval(pen, skin.shaded, xy(0.018, 0.232), 0.016, 0.025)
  oval(pen, "#ffffff", xy(0.108, 0.258), 0.016, 0.009)
  disc(pen, hair, xy(0.116, 0.258), 0.008)
  line(pen, hair, 0.009, [xy(0.088, 0.281), xy(0.132, 0.275)])
  line(pen, "#34190f", 0.008, [xy(0.112, 0.178), xy(0.143, 0.176)])
  line(pen, entry.silk, 0.028, [xy(-0.074, 0.275), xy(0.122, 0.318)])
}

// This is drawn from his hip. The wind fills the back of his shirt by `flutter`.
fn silks(pen: Pen, entry: Entry, flutter: F64) {
  (front, back) = (xy(0.118, 0.05), xy(-0.125 - flutter, 0.04))
  blob(pen, entry.silk, [
    front,
    front,
    xy(0.1, 0.2),
    xy(0.17, 0.45),
    xy(0.06, 0.6),
    xy(-0.13, 0.59),
    xy(-0.13 - flutter, 0.3),
    back,
    back,
  ])
  inside_that(pen, () => {
    match entry {
      :speaker => line(pen, entry.trim, 0.09, [xy(-0.2, 0.08), xy(0.2, 0.4)])
      :just_now => for y in [0.12, 0.28] { box(pen, entry.trim, -0.3, y, 0.6, 0.075) }
      :behaviour => box(pen, entry.trim, -0.045, 0.0, 0.08, 0.7)
      :evidence => line(pen, entry.trim, 0.07, [xy(-0.2, 0.33), xy(0.0, 0.17), xy(0.2, 0.33)])
    }

    oval(pen, "#ffffff50", xy(0.09, 0.38), 0.025, 0.17, tilt: -0.15)
    oval(pen, "#00000018", xy(-0.17, 0.25), 0.09, 0.4)
  })
}

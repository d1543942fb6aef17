// The close-up of the jockey's fist. It's drawn in inches, from the back edge of his hand.
import browser
import ../rules/roster
import ../rules/styles { effort_of }
import ../rules/units { inch }
import ./jockey_figure { Skin }
import ./paint { Pen, blob, box, in_meters_at, limb, line, oval, sign, turned, wash }
import ./plane { Point, scatter, wave, xy }
import ./pose { Pose }
import ./rope_figure { alarm, hemp }
import ./sprinter { looseness }

// The last few inches are bound in red.
const warning_inches = 6.0
const twist = 0.75

pub fn draw(pen: Pen, size: Point, pose: Pose) {
  rope = pose.pair.rope
  tail = F64(rope.tail) / F64(inch)
  skin = Skin.all[pose.pair.lane]
  rushing_grass(pen, size, pose)

  // The camera moves in as the tail shortens, and always keeps the end of it in view.
  scale = 0.76 * size.x / (19.0 + 0.55 * tail)
  in_meters_at(pen, xy(0.76 * size.x, 0.5 * size.y), scale, () => {
    ruler(pen, tail, -0.27 * size.y / scale, 0.1 * size.y / scale)
    jolt = 0.25 * effort_of(pose.pair.jockey) * wave(2.0 * pose.jockey.phase)
    pen.translate(0, jolt)
    forearm(pen, skin, roster.in_lane(pose.pair.lane).silk)
    strands(pen, pose, 1.2 * F64(rope.loose_for) - tail)
    fingers(pen, skin, looseness(pose))
    if rope.is_sliding() { fibers(pen, pose) }
  })
}

fn rushing_grass(pen: Pen, size: Point, pose: Pose) {
  wash(pen, ["#3f8f38", "#1d5426"], size.x, 0.0, size.y)
  length = size.x * (0.01 + 0.3 * effort_of(pose.pair.jockey))
  for i in 0..14 {
    x = (scatter(i, 1) - pose.jockey.spot.along * (0.1 + 0.01 * F64(i))).floor_mod(1.0)
    box(pen, "#c8f08a30", x * 1.4 * size.x - 0.4 * size.x, size.y * F64(i) / 18.0, length, 2.0)
  }
}

fn ruler(pen: Pen, tail: F64, top: F64, lettering: F64) {
  box(pen, "#0b1f33", -60.0, top - 20.0, 90.0, 20.0)
  box(
    pen,
    if tail <= warning_inches { alarm } else { "#ffcf1f" },
    -tail,
    top,
    tail,
    0.3 * lettering,
  )
  for inches in 0..=36 {
    (x, is_numbered) = (-F64(inches), inches % (if tail < 12.0 { 2 } else { 6 }) == 0)
    length = lettering * (if is_numbered { 0.7 } else { 0.35 })
    line(pen, "#b4c8da", 0.08 * lettering, [xy(x, top), xy(x, top - length)])
    if is_numbered {
      sign(pen, "#ffffff", "{inches}", xy(x, top - 1.45 * lettering), lettering)
    }
  }
}

fn forearm(pen: Pen, skin: Skin, wristband: Str) {
  limb(pen, skin.lit, xy(-9.0, 11.0), 2.6, xy(1.2, 2.6), 1.55)
  turned(pen, xy(-0.9, 4.35), -0.69, () => box(pen, wristband, -0.7, -1.9, 1.4, 3.8))
  blob(pen, skin.lit, [xy(-0.6, 3.6), xy(3.6, 4.4), xy(5.9, 1.6), xy(4.8, -0.8), xy(-0.2, -0.8)])
}

// The twists are counted from the rope's end, so they're seen to run through his fist as it slides.
fn strands(pen: Pen, pose: Pose, end: F64) {
  for i in 0..((14.0 - end) / twist).to_int_clamped(0, 80) {
    from_end = (F64(i) + 0.75) * twist
    center = xy(end + from_end, droop(pose, end + from_end))
    oval(pen, "#5c4320", center, 0.85, 0.46, tilt: 0.9)
    oval(pen, if from_end < warning_inches { alarm } else { hemp }, center, 0.76, 0.34, tilt: 0.9)
  }
}

// The tail flutters behind his fist, and any slack sags in front of it.
fn droop(pose: Pose, x: F64) -> F64 {
  if x > 5.0 and pose.pair.rope.pull == 0 { return -0.04 * (x - 5.0).powi(2) }
  flutter = effort_of(pose.pair.jockey) * wave(2.0 * pose.jockey.phase + x / 24.0)
  min(x, 0.0) * (0.03 + 0.05 * flutter)
}

fn fingers(pen: Pen, skin: Skin, open: F64) {
  for finger in 0..4 {
    knuckle = xy(0.62 + 1.13 * F64(finger), 0.9 + 0.12 * F64(finger))
    tip = knuckle + xy(open * (0.7 * F64(finger) - 0.3), -2.0 - 0.15 * F64(finger) - open)
    limb(pen, skin.shaded, knuckle, 0.66, tip, 0.62)
    limb(pen, skin.lit, knuckle + xy(0.0, 0.3), 0.56, tip, 0.52)
    oval(pen, "#ffffff28", knuckle.toward(tip, 0.3), 0.25, 0.45)
  }

  thumb = xy(5.2 + 1.6 * open, 0.4 + 1.2 * open)
  limb(pen, skin.shaded, xy(4.2, 2.1), 0.72, thumb, 0.66)
  limb(pen, skin.lit, xy(3.8, 2.6), 0.9, thumb, 0.56)
  oval(pen, "#dcae92", thumb, 0.28, 0.36, tilt: 0.5)
}

fn fibers(pen: Pen, pose: Pose) {
  for i in 0..8 {
    age = (scatter(i, 2) + pose.jockey.spot.along / 3.0).floor_mod(1.0)
    flight = xy(3.5, 6.0 * scatter(i, 3) - 3.0)
    line(pen, hemp, 0.12, [xy(5.8, 0.0) + flight * age, xy(5.8, 0.0) + flight * (age + 0.2)])
  }
}

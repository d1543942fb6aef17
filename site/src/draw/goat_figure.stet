// A goat, drawn in meters from the grass under her nose.
import ../rules/goat { nose_to_collar }
import ../rules/roster { Entry }
import ../rules/styles { gallop_of, goat_haunch, goat_shoulder }
import ../rules/units { as_fraction, in_meters, second }
import ./camera { Camera }
import ./goat_head { Coat, Head }
import ./paint {
  Pen, blob, disc, in_meters_at, inside_that, limb, line, oval, polygon, sign, turned,
}
import ./plane { Point, ease, joint, polar, wave, xy }
import ./pose { Pose }

pub const nose_height = 0.9
const bone = 0.285

// Where the top of a leg is. Each end of her dips while its own hooves are down, at `lowest_phase`.
fn hip(pose: Pose, along: F64, lowest_phase: F64) -> Point {
  crouch = 0.045 * min(in_meters(pose.pair.goat.speed * second), 1.0)
  rise = 0.04 * gallop_of(pose.pair.goat) * (1.0 - wave(pose.goat.phase - lowest_phase + 0.25))
  xy(along, 0.55 - crouch + rise)
}

fn haunch(pose: Pose) -> Point { hip(pose, goat_haunch, 0.16) }

fn shoulder(pose: Pose) -> Point { hip(pose, goat_shoulder, 0.54) }

pub fn collar(pose: Pose) -> Point { xy(-in_meters(nose_to_collar), shoulder(pose).y + 0.25) }

// `gaze` is the angle by which she lifts her head toward what she's chasing.
pub fn draw(pen: Pen, camera: Camera, pose: Pose, gaze: F64, seconds: F64) {
  (coat, goat) = (Coat.all[pose.pair.lane], pose.pair.goat)
  hooves = pose.goat.feet_seen_by(camera)
  head = Head {
    coat,
    turn: ease(as_fraction(goat.stare)),
    wind: gallop_of(goat),
    flap: wave(pose.goat.phase),
    seconds: seconds + 0.9 * F64(pose.pair.lane),
  }

  in_meters_at(pen, camera.project(pose.goat.spot), camera.scale_at(pose.goat.spot.across), () => {
    oval(pen, "#10381a44", xy(-0.8, 0.0), 0.62, 0.07)
    leg(pen, coat.shade, haunch(pose), hooves[0], -1.0)
    leg(pen, coat.shade, shoulder(pose), hooves[1], 1.0)
    leg(pen, coat.fur, haunch(pose), hooves[2], -1.0)
    leg(pen, coat.fur, shoulder(pose), hooves[3], 1.0)
    body(pen, pose, coat)
    skull = xy(-0.22 - 0.07 * head.turn, shoulder(pose).y / 2.0 + 0.74 - 0.05 * head.wind)
    neck(pen, pose, coat, skull)
    turned(pen, skull, (gaze + 0.2 * head.wind) * (1.0 - head.turn), () => head.draw(pen))
  })
}

// A foreleg bends forward, with a `side` of 1, and a hind leg backward.
fn leg(pen: Pen, color: Str, top: Point, hoof: Point, side: F64) {
  knee = joint(top, hoof, bone, side)
  toe = hoof + xy(0.0, 0.026)
  fetlock = toe + polar(0.045, (knee - toe).angle())
  limb(pen, color, top + xy(0.0, 0.05), 0.088 - 0.02 * side, knee, 0.034)
  limb(pen, color, knee, 0.029, fetlock, 0.023)
  limb(pen, "#2e2420", fetlock.toward(toe, 0.4), 0.024, toe, 0.028)
}

fn body(pen: Pen, pose: Pose, coat: Coat) {
  (back, front) = (haunch(pose), shoulder(pose))
  turned(pen, back.toward(front, 0.5) + xy(0.0, 0.09), (front - back).angle(), () => {
    tail_tip = xy(-0.52, 0.32) + polar(0.05 * wave(2.0 * pose.goat.phase), 0.7)
    blob(pen, coat.marking, [xy(-0.3, 0.1), xy(-0.47, 0.1), tail_tip, tail_tip + xy(0.03, 0.0)])
    outline = [
      xy(-0.46, 0.19), xy(-0.02, 0.14), xy(0.41, 0.22), xy(0.45, -0.14), xy(0.05, -0.22),
      xy(-0.42, -0.12),
    ]
    blob(pen, coat.fur, outline)
    inside_that(pen, () => {
      oval(pen, coat.marking, xy(-0.36, 0.13), 0.15, 0.12)
      number_cloth(pen, roster.in_lane(pose.pair.lane))
    })
  })
}

fn number_cloth(pen: Pen, entry: Entry) {
  corners = [xy(-0.16, 0.25), xy(-0.15, -0.11), xy(0.17, -0.11), xy(0.18, 0.25)]
  polygon(pen, entry.silk, corners)
  line(pen, entry.trim, 0.025, corners)
  sign(pen, entry.trim, "{entry.number()}", xy(0.01, 0.025), 0.25)
}

fn neck(pen: Pen, pose: Pose, coat: Coat, skull: Point) {
  base = shoulder(pose) + xy(0.04, 0.13)
  limb(pen, coat.fur, base, 0.125, skull - xy(0.02, 0.02), 0.066)
  band = polar(0.092, (skull - base).angle() + 1.57)
  middle = base.toward(skull, 0.36)
  line(pen, roster.in_lane(pose.pair.lane).trim, 0.05, [middle - band, middle + band])
  disc(pen, "#f0c75a", collar(pose), 0.022)
}

// A goat's head, which can turn from her profile to look straight at the camera.
import math { pi }
import ./paint { Pen, blob, disc, limb, line, oval }
import ./plane { Point, mix, wave, xy }

// In the order of the lanes.
pub table Coat | fur: Str  | shade: Str | marking: Str | muzzle: Str {
  cream        | "#fbf4e4" | "#d3c3a5"  | "#b9692f"    | "#fffaf0"
  black        | "#3a3438" | "#221e22"  | "#2b2629"    | "#b9b0aa"
  chestnut     | "#a65a2b" | "#763c1b"  | "#63321a"    | "#e8c9a0"
  grey         | "#c9c6c2" | "#96928f"  | "#5d5a5c"    | "#efece6"
}

// `turn` goes from 0 in profile to 1 in full face, and `wind` from 0 at rest to 1 at a gallop.
pub data Head { coat: Coat, turn: F64, wind: F64 = 0.0, flap: F64 = 0.0, seconds: F64 }

// Where a point of her head is seen. `side` is positive toward her near cheek.
fn Head.at(self, forward: F64, up: F64, side: F64) -> Point {
  angle = mix(0.12, pi / 2.0, @turn)
  xy(forward * angle.cos() - side * angle.sin(), up)
}

// Draws in meters from the middle of her skull.
pub fn Head.draw(self, pen: Pen) {
  for side in [-1.0, 1.0] { @horn(pen, side) }
  @ear(pen, -1.0)
  disc(pen, @coat.marking, xy(0.0, 0.0), 0.098)
  @jaw(pen)
  limb(pen, @coat.marking, @at(0.0, -0.01, 0.0), 0.088, @at(0.16, -0.075, 0.0), 0.05)
  limb(pen, @coat.fur, @at(0.035, 0.062, 0.0), 0.034, @at(0.165, -0.06, 0.0), 0.036)
  @muzzle(pen)
  if @turn > 0.45 { @eye(pen, -1.0) }
  @eye(pen, 1.0)
  @ear(pen, 1.0)
}

fn Head.horn(self, pen: Pen, side: F64) {
  bend = @at(-0.04, 0.165, 0.055 * side)
  color = if side < 0.0 and @turn < 0.6 { "#9c8a68" } else { "#cdb98f" }
  limb(pen, color, @at(0.0, 0.07, 0.036 * side), 0.025, bend, 0.017)
  limb(pen, color, bend, 0.017, @at(-0.125, 0.21, 0.09 * side), 0.005)
}

// Her ears hang when she stands, and stream behind her when she runs.
fn Head.ear(self, pen: Pen, side: F64) {
  twitch = 0.03 * max(wave(@seconds / 3.0 + side / 5.0) - 0.9, 0.0) * 10.0
  root = @at(-0.045, 0.045, 0.075 * side)
  tip = @at(mix(-0.17, -0.25, @wind), mix(-0.06 + twitch, 0.06 + 0.08 * @flap, @wind), 0.24 * side)
  (middle, length, tilt) = (root.toward(tip, 0.5), (tip - root).length(), (tip - root).angle())
  oval(pen, @coat.marking, middle, length / 2.0, 0.04, tilt: tilt)
  oval(pen, "#eaa79a", middle, length / 3.2, 0.017, tilt: tilt)
}

// She chews while she stares.
fn Head.jaw(self, pen: Pen) {
  chew = xy(0.012 * wave(@seconds * 1.4), 0.005 * wave(@seconds * 1.4 + 0.25)) * @turn
  chin = @at(0.14, -0.122, 0.0) + chew
  tip = chin + xy(-0.12 * @wind, -0.19 + 0.05 * @wind)
  blob(pen, @coat.marking, [chin + xy(-0.04, 0.0), chin + xy(0.04, 0.0), tip])
  limb(pen, @coat.shade, @at(0.02, -0.06, 0.0), 0.045, chin, 0.032)
}

fn Head.muzzle(self, pen: Pen) {
  oval(pen, @coat.muzzle, @at(0.168, -0.082, 0.0), 0.056, 0.046)
  nose = @at(0.212, -0.08, 0.0)
  lip = @at(0.205, -0.108, 0.0)
  oval(pen, "#d98c86", @at(0.208, -0.068, 0.0), mix(0.014, 0.026, @turn), 0.013)
  for side in [-1.0, 1.0] {
    line(pen, "#4a2f2a", 0.006, [
      @at(0.195, -0.06, 0.026 * side),
      nose,
      lip,
      @at(0.14, -0.114, 0.036 * side),
    ])
  }
}

// A goat's pupils are level slots.
fn Head.eye(self, pen: Pen, side: F64) {
  center = @at(0.045, 0.018, 0.064 * side)
  is_blinking = @seconds.floor_mod(3.7) > 3.58
  if not is_blinking {
    oval(pen, "#ffe08a", center, 0.026, 0.022)
    line(pen, "#1a1210", 0.013, [center - xy(0.011, 0.0), center + xy(0.011, 0.0)])
  }

  lid = center + xy(0.0, if is_blinking { 0.0 } else { 0.018 })
  line(pen, "#3a2114", 0.009, [
    lid - xy(0.026, 0.002),
    lid + xy(0.0, 0.002),
    lid + xy(0.026, -0.002),
  ])
}

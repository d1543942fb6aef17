// The geometry that the pictures share.
import math { tau }

pub data Point { x: F64, y: F64 }
pub Point is vector

pub fn xy(x: F64, y: F64) -> Point { Point { x, y } }

pub fn polar(length: F64, angle: F64) -> Point { xy(length * angle.cos(), length * angle.sin()) }

pub fn Point.length(self) -> F64 { (@x * @x + @y * @y).sqrt() }

pub fn Point.angle(self) -> F64 { @y.atan2(@x) }

pub fn Point.toward(self, other: Point, part: F64) -> Point { self + (other - self) * part }

pub fn mix(from: F64, to: F64, part: F64) -> F64 { from + (to - from) * part }

// Goes from 0 to 1 as `part` does, but starts and ends gently.
pub fn ease(part: F64) -> F64 {
  t = part.clamp(0.0, 1.0)
  t * t * (3.0 - 2.0 * t)
}

// A sine wave that repeats once in each whole turn.
pub fn wave(turns: F64) -> F64 { (tau * turns.floor_mod(1.0)).sin() }

// A number from 0 to 1 that looks random, but is the same in the replay as it was live.
pub fn scatter(index: Int, salt: Int) -> F64 {
  ((F64(index) * 12.9898 + F64(salt) * 78.233).sin() * 43758.5453).floor_mod(1.0)
}

pub fn pick(choices: [Text], index: Int, salt: Int) -> Str {
  choices[(scatter(index, salt) * F64(choices.size)).floor().to_int_clamped(0, choices.size - 1)]
}

// The knee or elbow between two bones of one length. `side` is 1 to bend it counterclockwise from
// the straight line, and -1 for the other way.
pub fn joint(from: Point, to: Point, bone: F64, side: F64) -> Point {
  half = (to - from).length() / 2.0
  bend = max(bone * bone - half * half, 0.0).sqrt()
  from.toward(to, 0.5) + polar(side * bend, (to - from).angle() + tau / 4.0)
}

expect (joint(xy(0.0, 8.0), xy(0.0, 0.0), 5.0, 1.0) - xy(3.0, 4.0)).length() < 1e-9

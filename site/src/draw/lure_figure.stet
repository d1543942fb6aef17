// The pointer's place in the picture, and the ring that marks it.
import browser
import math { pi, tau }
import ../rules/goat { Lure }
import ../rules/rope { Rope, grip }
import ../rules/tape { Tape }
import ../rules/units { centimeter, from_meters, in_meters }
import ./camera { Camera, Place, focus }
import ./goat_figure { nose_height }
import ./paint { Pen, disc, in_meters_at, sign }
import ./plane { Point, wave, xy }
import ./rope_figure { alarm }

// Where a camera sees the lure of a goat whose nose is `nose` meters along.
pub fn point_of(camera: Camera, nose: F64, lure: Lure) -> Point {
  height = nose_height + in_meters(lure.height)
  camera.project(Place { along: nose + in_meters(lure.lead), across: focus, height })
}

// The pointer at each tick so far. It's measured from the goat, as it was on the live screen, and
// it ends at the line, where she stopped following it.
pub fn trail(camera: Camera, nose: F64, tape: Tape, time: F64) -> List<Point> {
  var points = List<Point>()
  for frame in tape.frames[..tape.frame_at(time).tick + 1] {
    points.push(point_of(camera, nose, frame.pointer))
    if frame.player().verdict != :running { break }
  }

  points
}

pub fn lure_at(camera: Camera, nose: F64, point: Point) -> Lure {
  offset = (point - point_of(camera, nose, Lure {})) / camera.scale
  kept_in_view(Lure { lead: from_meters(offset.x), height: from_meters(-offset.y) })
}

// The live camera shows this much in a window of any shape, so a mark can always be reached.
pub fn kept_in_view(lure: Lure) -> Lure {
  Lure {
    lead: lure.lead.clamp(-530 * centimeter, 550 * centimeter),
    height: lure.height.clamp(-235 * centimeter, 375 * centimeter),
  }
}

fn mark_radius(camera: Camera) -> F64 { max(0.42 * camera.scale, 26.0) }

pub fn is_on_mark(camera: Camera, mark: Lure, lure: Lure) -> Bool {
  (point_of(camera, 0.0, lure) - point_of(camera, 0.0, mark)).length() <= mark_radius(camera)
}

// Height doesn't change her pace, so a thumb may drop out of the way once the countdown has begun.
pub fn is_level_with_mark(camera: Camera, mark: Lure, lure: Lure) -> Bool {
  is_on_mark(camera, mark, Lure { ..mark, lead: lure.lead })
}

pub fn draw_mark(pen: Pen, camera: Camera, center: Point, seconds: F64) {
  radius = mark_radius(camera) * (0.95 + 0.05 * wave(seconds))
  disc(pen, "#0b1f33b0", center, radius)
  ring(pen, "#ffcf1f", center, radius, 4.0, 1.0)
  in_meters_at(pen, center, radius, () => {
    sign(pen, "#ffffff", "POINT", xy(0.0, 0.22), 0.44, widest: 1.5)
    sign(pen, "#ffffff", "HERE", xy(0.0, -0.22), 0.44, widest: 1.5)
  })
}

// The ring fills with the strain on his grip, so the player needn't look away to feel the rope.
pub fn draw(pen: Pen, camera: Camera, center: Point, rope: Rope) {
  radius = max(0.22 * camera.scale, 16.0)
  ring(pen, "#0b1f33b0", center, radius, radius * 0.5, 1.0)
  if rope.pull > 0 {
    ring(pen, strain_color(rope), center, radius, radius * 0.32, F64(rope.pull) / F64(grip))
  }

  disc(pen, "#ffffff", center, radius * 0.2)
}

pub fn strain_color(rope: Rope) -> Str {
  if rope.is_sliding() { alarm } else if rope.pull > grip * 3 / 5 { "#ffcf1f" } else { "#ffffff" }
}

fn ring(pen: Pen, color: Str, center: Point, radius: F64, width: F64, filled: F64) {
  pen.stroke_style = color
  pen.line_width = width
  pen.begin_path()
  pen.arc(center.x, center.y, radius, -pi / 2.0, filled * tau - pi / 2.0)
  pen.stroke()
}

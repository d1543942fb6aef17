// The record line, which television lays on the grass where her nose was in the player's best run.
import browser
import ../rules/best_run { BestRun }
import ../rules/figures
import ./area { Area }
import ./camera { Camera, far_rail }
import ./paint { Pen, box, polygon, sign_font }
import ./plane { Point, xy }

// The chalk is yellow, white and red, and the course is marked in whitewash. None of them is edged.
const bright = "#00f0ff"
const edge = "#0b1f33"

// A panel hides the picture from `floor` down.
pub fn draw(pen: Pen, camera: Camera, best: BestRun, time: F64, floor: F64) {
  along = best.meters_at(time) else return
  (near, far) = (camera.on_grass(along, 0.0), camera.on_grass(along, far_rail))
  for (color, rim) in [(edge, 1.5), (bright, 0.0)] {
    (wide, narrow) = (half_width(camera, 0.0, rim), half_width(camera, far_rail, rim))
    polygon(pen, color, [near - wide, near + wide, far + narrow, far - narrow])
  }

  (words, size) = (figures.best_label(best), max(0.22 * camera.scale, 13.0))
  pen.font = "bold {size.round()}px {sign_font}"
  radius = xy(0.5 * pen.measure_text(words).width + 0.4 * size, 0.6 * size)
  center = label_center(near, far, radius, Area(0.0, 0.0, camera.size.x, min(floor, near.y)))
  for (color, rim) in [(edge, 1.5), (bright, 0.0)] {
    plate = Area.centered(center, radius).widened(rim)
    box(pen, color, plate.left, plate.top, plate.right - plate.left, plate.bottom - plate.top)
  }

  pen.fill_style = edge
  pen.fill_text(words, center.x, center.y + 0.05 * size)
}

fn half_width(camera: Camera, across: F64, rim: F64) -> Point {
  xy(max(0.05 * camera.scale_at(across), 1.5) + rim, 0.0)
}

// The label is at the near end, below her hooves. That's the first part of the line to leave the
// `room`, and the label then slides up it.
fn label_center(near: Point, far: Point, radius: Point, room: Area) -> Point {
  wanted = xy(max(room.left + radius.x, min(near.x, room.right - radius.x)), room.bottom - radius.y)

  // The line leans toward the middle, so sliding brings it in from either side.
  sideways = if wanted.x == near.x { 0.0 } else { (wanted.x - near.x) / (far.x - near.x) }
  upward = (wanted.y - near.y) / (far.y - near.y)
  near.toward(far, min(max(sideways, upward), 1.0))
}

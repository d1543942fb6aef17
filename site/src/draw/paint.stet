// Shapes to draw with.
import browser
import math { pi, tau }
import ./plane { Point }

pub type Pen = CanvasRenderingContext2D

pub const sign_font = "'Arial Narrow', 'Liberation Sans Narrow', 'Roboto Condensed', sans-serif"

// Draws in meters from `origin`, with y pointing up.
pub fn in_meters_at(pen: Pen, origin: Point, scale: F64, draw: fn()) {
  pen.save()
  pen.translate(origin.x, origin.y)
  pen.scale(scale, -scale)
  draw()
  pen.restore()
}

pub fn turned(pen: Pen, origin: Point, angle: F64, draw: fn()) {
  pen.save()
  pen.translate(origin.x, origin.y)
  pen.rotate(angle)
  draw()
  pen.restore()
}

pub fn box(pen: Pen, color: Str, x: F64, y: F64, width: F64, height: F64) {
  pen.fill_style = color
  pen.fill_rect(x, y, width, height)
}

// Fills a band from the left edge, whose color changes evenly from its top to its bottom.
pub fn wash(pen: Pen, colors: [Str], width: F64, top: F64, bottom: F64) {
  gradient = pen.create_linear_gradient(0, top, 0, bottom)
  for i, color in colors {
    gradient.add_color_stop(F64(i) / F64(colors.size - 1), color)
  }

  pen.fill_style = gradient
  pen.fill_rect(0, top, width, bottom - top + 1.0)
}

pub fn disc(pen: Pen, color: Str, center: Point, radius: F64) {
  oval(pen, color, center, radius, radius)
}

pub fn oval(pen: Pen, color: Str, center: Point, wide: F64, tall: F64, tilt: F64 = 0.0) {
  pen.fill_style = color
  pen.begin_path()
  pen.ellipse(center.x, center.y, wide, tall, tilt, 0, tau)
  pen.fill()
}

// A limb that tapers from one round end to the other.
pub fn limb(pen: Pen, color: Str, from: Point, from_radius: F64, to: Point, to_radius: F64) {
  angle = (to - from).angle()
  pen.fill_style = color
  pen.begin_path()
  pen.arc(from.x, from.y, from_radius, angle + pi / 2.0, angle - pi / 2.0)
  pen.arc(to.x, to.y, to_radius, angle - pi / 2.0, angle + pi / 2.0)
  pen.fill()
}

pub fn polygon(pen: Pen, color: Str, corners: [Point]) {
  pen.fill_style = color
  pen.begin_path()
  for corner in corners { pen.line_to(corner.x, corner.y) }
  pen.fill()
}

// A polygon with its corners rounded right off.
pub fn blob(pen: Pen, color: Str, corners: [Point]) {
  pen.fill_style = color
  pen.begin_path()
  start = corners[corners.size - 1].toward(corners[0], 0.5)
  pen.move_to(start.x, start.y)
  for i, corner in corners {
    end = corner.toward(corners[(i + 1) % corners.size], 0.5)
    pen.quadratic_curve_to(corner.x, corner.y, end.x, end.y)
  }

  pen.fill()
}

// Draws only inside the shape that was drawn last.
pub fn inside_that(pen: Pen, draw: fn()) {
  pen.save()
  pen.clip()
  draw()
  pen.restore()
}

pub fn line(pen: Pen, color: Str, width: F64, points: [Point]) {
  pen.stroke_style = color
  pen.line_width = width
  pen.begin_path()
  for point in points { pen.line_to(point.x, point.y) }
  pen.stroke()
}

// Centered lettering for a picture in meters. Browsers spoil fonts of less than a pixel, so this
// shrinks a large one.
pub fn sign(pen: Pen, color: Str, words: Str, center: Point, size: F64, widest: F64 = 99.0) {
  pen.save()
  pen.translate(center.x, center.y)
  pen.scale(size / 40.0, -size / 40.0)
  pen.font = "bold 40px {sign_font}"
  pen.fill_style = color
  pen.fill_text(words, 0, 2, widest * 40.0 / size)
  pen.restore()
}

// Gives a canvas as many pixels as it covers, readies its pen, and returns its size on the page.
pub fn fit(pen: Pen) -> Point {
  canvas = pen.canvas
  size = Point { x: F64(max(canvas.client_width, 1)), y: F64(max(canvas.client_height, 1)) }
  ratio = min(window.device_pixel_ratio, 2.0)
  (width, height) = ((size.x * ratio).to_int_clamped(), (size.y * ratio).to_int_clamped())
  if canvas.width != width or canvas.height != height {
    canvas.width = width
    canvas.height = height
  }

  pen.set_transform(ratio, 0, 0, ratio, 0, 0)
  pen.line_cap = :round
  pen.line_join = :round
  pen.text_align = :center
  pen.text_baseline = :middle
  size
}

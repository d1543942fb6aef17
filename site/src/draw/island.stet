// The far view from Buccoo: the sky, the reef, a headland and the palms.
import ./camera { Camera, far_rail }
import ./paint { Pen, blob, box, disc, in_meters_at, line, oval, polygon, turned, wash }
import ./plane { pick, scatter, wave, xy }

// These are meters above the foot of the far rail, as that's seen.
const shore = 1.9
const sea_level = 3.35

const boat_colors: List<Text> = ["#e5383b", "#ffc933", "#ffffff"]

pub fn draw(pen: Pen, camera: Camera, seconds: F64) {
  (base, unit) = (camera.on_grass(0.0, far_rail).y, camera.scale_at(far_rail))
  horizon = base - sea_level * unit
  wash(
    pen,
    ["#2389d6", "#6cc3ee", "#e4f5f2"],
    camera.size.x,
    min(horizon - 3.0 * unit, 0.0),
    horizon,
  )
  layer(pen, camera, 900.0, 7.0, sea_level, i => cloud(pen, i))
  layer(pen, camera, 420.0, 21.0, sea_level, _ => headland(pen))
  wash(pen, ["#0f6fae", "#17b5c4", "#86ecd9"], camera.size.x, horizon, base - shore * unit)
  wash(pen, ["#f6e7bd", "#58943c", "#2c6029"], camera.size.x, base - shore * unit, base)
  layer(pen, camera, 150.0, 1.1, sea_level, i => ripple(pen, i, seconds))
  layer(pen, camera, 130.0, 8.0, sea_level - 0.45, i => pirogue(pen, i, seconds))
  layer(pen, camera, 24.0, 5.2, shore - 0.4, i => palm(pen, i, seconds))
}

// Draws a row of things at the far rail's scale. They pass as slowly as if they were `across`
// meters from the near rail.
fn layer(pen: Pen, camera: Camera, across: F64, spacing: F64, height: F64, draw_one: fn(Int)) {
  unit = camera.scale_at(far_rail)
  real_spacing = spacing * unit / camera.scale_at(across)
  y = camera.on_grass(0.0, far_rail).y - height * unit
  for i in camera.in_view(real_spacing, across) {
    x = camera.on_grass(F64(i) * real_spacing, across).x
    in_meters_at(pen, xy(x, y), unit, () => draw_one(i))
  }
}

fn cloud(pen: Pen, i: Int) {
  center = xy(3.0 * scatter(i, 1), 0.9 + 1.3 * scatter(i, 2))
  for puff in -2..=2 {
    radius = 0.42 - 0.1 * F64(puff.abs()) + 0.12 * scatter(i, puff)
    disc(pen, "#ffffff", center + xy(0.42 * F64(puff), radius * 0.7), radius)
  }

  oval(pen, "#e6f3fb", center, 1.35, 0.17)
}

fn headland(pen: Pen) {
  blob(pen, "#6bb0a8", [xy(0.0, -1.0), xy(4.5, 1.5), xy(7.0, 0.7), xy(9.5, 1.5), xy(14.0, -1.0)])
  blob(pen, "#358a66", [xy(3.0, -0.9), xy(6.5, 0.9), xy(8.5, 0.4), xy(11.5, 1.0), xy(15.0, -0.9)])
}

fn ripple(pen: Pen, i: Int, seconds: F64) {
  width = 0.45 + 0.25 * wave(seconds / 3.0 + scatter(i, 3))
  box(pen, "#ffffff80", -width / 2.0, -0.15 - scatter(i, 4), width, 0.025)
}

fn pirogue(pen: Pen, i: Int, seconds: F64) {
  turned(pen, xy(4.0 * scatter(i, 5), 0.0), 0.05 * wave(seconds / 3.0 + scatter(i, 6)), () => {
    polygon(pen, pick(boat_colors, i, 7), [
      xy(-0.4, 0.0), xy(0.3, 0.0), xy(0.52, 0.2), xy(-0.43, 0.11),
    ])
    line(pen, "#12395c", 0.03, [xy(-0.43, 0.11), xy(0.52, 0.2)])
  })
}

fn palm(pen: Pen, i: Int, seconds: F64) {
  root = xy(2.6 * scatter(i, 8), 0.0)
  rise = xy(1.6 * scatter(i, 9) - 0.8, 2.5 + 1.1 * scatter(i, 10))
  trunk = [0.0, 0.25, 0.5, 0.75, 1.0].map(part => root + xy(rise.x * part * part, rise.y * part))
  line(pen, "#8b6b4a", 0.14, trunk)
  for frond in 0..9 {
    angle = F64(frond) * 0.47 - 0.3 + 0.05 * wave(seconds / 2.5 + scatter(i, frond))
    (out, up) = (angle.cos(), angle.sin())
    leaf = [
      xy(-0.25 * out, -0.25 * up),
      xy(0.85 * out, 0.9 * up + 0.3),
      xy(1.65 * out, 0.95 * up - 0.6),
      xy(0.7 * out + 0.1 * up, 0.6 * up),
    ]
    color = if frond % 2 == 0 { "#1d6b3c" } else { "#35964a" }
    blob(pen, color, leaf.map(point => root + rise + point))
  }

  for side in [-0.08, 0.09] { disc(pen, "#c79a2e", root + rise + xy(side, -0.1), 0.085) }
}

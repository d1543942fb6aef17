// The crowd along the far rail, with its bunting and its hoardings.
import ./camera { Camera, far_rail }
import ./paint { Pen, blob, box, disc, in_meters_at, limb, line, polygon, sign, turned }
import ./plane { Point, pick, scatter, wave, xy }

const shirts: List<Text> = [
  "#f4efe6", "#d9534f", "#f0c04a", "#3f8fc4", "#e9895a", "#4aa57c", "#c9679c", "#f4efe6", "#33425b",
]

const skins: List<Text> = ["#4a2c1c", "#5f3a24", "#7a4a2c", "#96603a", "#54321f", "#c08a5e"]
const national_colors: List<Text> = ["#da1a35", "#ffffff", "#1b1b1f"]

table Hoarding | words: Str                    | ground: Str | ink: Str {
  buccoo       | "WELCOME TO BUCCOO"           | "#12355b"   | "#ffffff"
  crab         | "CRAB & DUMPLING"             | "#f3ead3"   | "#b5352f"
  rope         | "ALLEYNE ROPE & TWINE"        | "#0f6b6b"   | "#f3ead3"
  benne        | "MISS ENA’S BENNE BALLS"      | "#f3ead3"   | "#12355b"
  easter       | "EASTER TUESDAY"              | "#9e2a2f"   | "#ffffff"
  notice       | "PLEASE DO NOT EAT THIS SIGN" | "#f3ead3"   | "#0f6b6b"
}

const hoarding_width = 4.4

pub fn draw(pen: Pen, camera: Camera, seconds: F64) {
  row(pen, camera, 1.6, hoarding_width, _ => bunting(pen, seconds))
  for tier in reverse 0..3 {
    row(pen, camera, 0.2 + 0.5 * F64(tier), 0.62, i => {
      spectator(pen, 3 * i + tier, 0.1 * F64(tier), seconds)
    })
  }

  row(
    pen,
    camera,
    0.0,
    hoarding_width,
    i => hoarding(pen, Hoarding.all[i.floor_mod(Hoarding.all.size)]),
  )
}

fn row(pen: Pen, camera: Camera, behind_rail: F64, spacing: F64, draw_one: fn(Int)) {
  across = far_rail + behind_rail
  for i in camera.in_view(spacing, across) {
    origin = camera.on_grass(F64(i) * spacing, across)
    in_meters_at(pen, origin, camera.scale_at(across), () => draw_one(i))
  }
}

fn spectator(pen: Pen, i: Int, step: F64, seconds: F64) {
  // About a thousand of them line the course, and the nearer the finish, the more are cheering.
  is_cheering = scatter(i, 1) < 0.12 + F64(i) / 1300.0
  beat = wave(seconds * (1.6 + scatter(i, 2)) + scatter(i, 3))
  bounce = beat * (if is_cheering { 0.05 } else { 0.006 })
  chest = xy(0.35 * scatter(i, 4), 0.84 + step + 0.22 * scatter(i, 5) + bounce)
  skin = pick(skins, i, 6)
  if scatter(i, 7) < 0.06 { parasol(pen, chest, pick(shirts, i, 8)) }
  if is_cheering {
    hand = chest + xy(0.22 + 0.06 * beat, 0.55)
    line(pen, skin, 0.065, [
      hand - xy(0.46, 0.0),
      chest + xy(-0.23, 0.2),
      chest,
      chest + xy(0.23, 0.2),
      hand,
    ])
    if scatter(i, 9) < 0.13 { flag(pen, hand, beat) }
  }

  limb(pen, pick(shirts, i, 10), chest, 0.18, chest - xy(0.0, 0.6), 0.17)
  disc(pen, "#1d1614", chest + xy(0.0, 0.31), 0.115)
  disc(pen, skin, chest + xy(0.0, 0.27), 0.105)
}

fn parasol(pen: Pen, chest: Point, color: Str) {
  turned(pen, chest, 0.2, () => {
    line(pen, "#33302c", 0.025, [xy(0.15, 0.0), xy(0.15, 0.7)])
    blob(pen, color, [xy(-0.5, 0.52), xy(-0.1, 0.85), xy(0.4, 0.85), xy(0.8, 0.52)])
  })
}

// The flag of Trinidad and Tobago.
fn flag(pen: Pen, hand: Point, beat: F64) {
  turned(pen, hand, 0.18 * beat, () => {
    line(pen, "#e9e2d0", 0.025, [xy(0.0, -0.05), xy(0.0, 0.56)])
    box(pen, "#da1a35", 0.0, 0.2, 0.6, 0.36)
    polygon(pen, "#ffffff", [xy(0.0, 0.56), xy(0.21, 0.56), xy(0.6, 0.2), xy(0.39, 0.2)])
    polygon(pen, "#1b1b1f", [xy(0.035, 0.56), xy(0.175, 0.56), xy(0.565, 0.2), xy(0.425, 0.2)])
  })
}

fn bunting(pen: Pen, seconds: F64) {
  line(pen, "#f3ead3", 0.06, [xy(0.0, 0.0), xy(0.0, 2.45)])
  string =
    List.filled_by(13, i => xy(hoarding_width * F64(i) / 12.0, 2.4 - 0.3 * wave(F64(i) / 24.0)))
  line(pen, "#f3ead3", 0.015, string)
  for i in 0..12 {
    (from, to) = (string[i], string[i].toward(string[i + 1], 0.65))
    tip = from.toward(to, 0.5) + xy(0.04 * wave(seconds + F64(i) * 0.3), -0.24)
    polygon(pen, national_colors[i % 3], [from, to, tip])
  }
}

fn hoarding(pen: Pen, board: Hoarding) {
  box(pen, board.ground, 0.0, 0.0, hoarding_width + 0.02, 0.68)
  box(pen, "#ffffff", 0.0, 0.66, hoarding_width + 0.02, 0.05)
  sign(
    pen,
    board.ink,
    board.words,
    xy(hoarding_width / 2.0, 0.33),
    0.36,
    widest: hoarding_width - 0.4,
  )
}

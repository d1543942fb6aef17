// Soft ground: mud with the sky in its puddles, and the water that's kicked out of it.
import ../rules/soft_ground { Patch }
import ../rules/units { in_meters }
import ./camera { Camera, Place, far_rail }
import ./paint { Pen, disc, oval, polygon }
import ./plane { mix, scatter, xy }

// The mud is pale, so that dark legs and a black goat still show against it.
const mud = "#8c8a58"
const water = "#7cc0d6"
const spray = "#e2f7ff"

// The puddles lie in a grid of this many rows and columns, each somewhere in its own square.
const rows = 8
const columns = 9

pub fn draw(pen: Pen, camera: Camera, patch: Patch) {
  (start, end) = (in_meters(patch.start()), in_meters(patch.end()))
  corners = [xy(start, 0.0), xy(end, 0.0), xy(end, far_rail), xy(start, far_rail)]
  polygon(pen, mud, corners.map(corner => camera.on_grass(corner.x, corner.y)))
  for row in 0..rows {
    for column in 0..columns {
      part = (F64(column) + scatter(column, row)) / F64(columns)
      across = far_rail * (F64(row) + 0.4 + 0.2 * scatter(column, row + 20)) / F64(rows)
      radius = 0.3 + 0.8 * scatter(column, row + 40)
      puddle(pen, camera, mix(start + 1.3, end - 1.3, part), across, radius)
    }
  }
}

fn puddle(pen: Pen, camera: Camera, along: F64, across: F64, radius: F64) {
  center = camera.on_grass(along, across)
  (wide, tall) =
    (radius * camera.scale_at(across), center.y - camera.on_grass(along, across + 0.38 * radius).y)
  oval(pen, "#6d7750", center, 1.15 * wide, 1.3 * tall)
  oval(pen, water, center, wide, tall)
  oval(pen, spray, center - xy(0.25 * wide, 0.3 * tall), 0.4 * wide, 0.13 * tall)
}

// A foot left the wet at `place` this many seconds ago. The ripple has gone by the time that a
// print would have.
pub fn splash(pen: Pen, camera: Camera, place: Place, age: F64, force: F64, seed: Int) {
  if age < 0.0 { return }
  scale = camera.scale_at(place.across)
  ripple = 1.6 * age * max(0.6 - age, 0.0) * scale
  oval(pen, "#e2f7ff90", camera.project(place), 2.0 * ripple, 0.5 * ripple)
  for i in 0..7 {
    height = ((0.4 + 0.6 * force) * (1.2 + 2.2 * scatter(seed, i)) - 4.9 * age) * age
    if height <= 0.0 { continue }
    along = (6.0 * force * scatter(seed, i + 7) + 2.0 * scatter(seed, i + 14) - 1.0) * age
    drop = camera.project(place + Place { along, across: 0.0, height })
    disc(pen, spray, drop, (0.02 + 0.03 * scatter(seed, i + 21)) * scale)
  }
}

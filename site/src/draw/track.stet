// The grass, and all that's painted on it or stands at its end.
import browser
import ../rules/course { finish_line, lane_count, lane_width }
import ../rules/soft_ground { Patch }
import ../rules/units { in_meters, yard }
import ./area { Area }
import ./camera { Camera, Place, far_rail }
import ./paint { Pen, box, in_meters_at, polygon, sign, wash }
import ./plane { scatter, xy }
import ./wet

const finish = in_meters(finish_line)
const whitewash = "#f4f7e8"

// The grass runs on this far toward the camera, which takes it out of the bottom of any picture.
const verge = -7.0

// No shot sees further along the track than this, even one that's widened for a runaway goat.
const longest_view = 70.0

pub fn draw(pen: Pen, camera: Camera, soft_ground: Patch?) {
  wash(
    pen,
    ["#74b843", "#4c9c36", "#357d2e"],
    camera.size.x,
    camera.on_grass(0.0, far_rail).y,
    camera.size.y,
  )
  for i in camera.in_view(6.0, far_rail) {
    rectangle(
      pen,
      camera,
      "#eaff9a1c",
      Place { along: F64(i) * 6.0, across: verge },
      3.0,
      far_rail - verge,
    )
  }

  tufts(pen, camera)
  if soft_ground is some(ground)
      and (camera.along - in_meters(ground.start())).abs() < longest_view {
    wet.draw(pen, camera, ground)
  }

  for lane in 0..lane_count {
    across = in_meters(lane * lane_width)
    box(
      pen,
      "#f4f7e8b0",
      0.0,
      camera.on_grass(0.0, across).y,
      camera.size.x,
      0.025 * camera.scale_at(across),
    )
  }

  rectangle(pen, camera, whitewash, Place { along: 0.0, across: 0.0 }, 0.12, far_rail)
  yards_to_go(pen, camera)
  if (camera.along - finish).abs() < longest_view {
    checkers(pen, camera)
    winning_post(pen, camera)
  }
}

// Paints a rectangle that lies flat on the grass.
fn rectangle(pen: Pen, camera: Camera, color: Str, corner: Place, length: F64, width: F64) {
  corners = [xy(0.0, 0.0), xy(length, 0.0), xy(length, width), xy(0.0, width)]
  polygon(pen, color, corners.map(to => camera.on_grass(corner.along + to.x, corner.across + to.y)))
}

// These give the eye something fixed to judge a planted foot by.
fn tufts(pen: Pen, camera: Camera) {
  pen.begin_path()
  for row in -4..12 {
    for i in camera.in_view(1.1, F64(row + 1) * 0.8) {
      across = (F64(row) + scatter(i, row + 40)) * 0.8
      root = camera.on_grass((F64(i) + scatter(i, row)) * 1.1, across)
      blade = 0.05 * camera.scale_at(across)
      pen.move_to(root.x - 0.6 * blade, root.y - 0.8 * blade)
      pen.line_to(root.x, root.y)
      pen.line_to(root.x + 0.4 * blade, root.y - 1.1 * blade)
    }
  }

  pen.stroke_style = "#24652466"
  pen.line_width = 0.014 * camera.scale
  pen.stroke()
}

fn yards_to_go(pen: Pen, camera: Camera) {
  for yards in 20..220 by 20 {
    along = in_meters(finish_line - yards * yard)
    if (along - camera.along).abs() > longest_view { continue }
    rectangle(pen, camera, "#f4f7e855", Place { along, across: 0.0 }, 0.06, far_rail)
    in_meters_at(pen, camera.on_grass(along, -0.4), camera.scale, () => {
      pen.scale(1.3, 0.6)
      sign(pen, "#f4f7e8b0", "{yards}", xy(0.0, 0.0), 0.6)
    })
  }
}

fn checkers(pen: Pen, camera: Camera) {
  side = far_rail / 24.0
  for row in 0..24 {
    for column in 0..3 {
      corner = Place { along: finish + F64(column) * side, across: F64(row) * side }
      rectangle(
        pen,
        camera,
        if (row + column) % 2 == 0 { whitewash } else { "#1b2a22" },
        corner,
        side,
        side,
      )
    }
  }
}

pub fn finish_sign(camera: Camera) -> Area {
  center = camera.project(Place { along: finish, across: far_rail, height: 3.05 })
  Area.centered(center, xy(1.56, 0.61) * camera.scale_at(far_rail))
}

fn winning_post(pen: Pen, camera: Camera) {
  in_meters_at(pen, camera.on_grass(finish, far_rail), camera.scale_at(far_rail), () => {
    // It stands before a cream hoarding and a motley crowd, so it's dark, with bright bands.
    box(pen, "#0b1f33", -0.21, -0.05, 0.42, 2.6)
    for band in 0..4 {
      box(pen, "#ff2640", -0.15, 0.05 + 0.62 * F64(band), 0.3, 0.4)
    }

    box(pen, "#0b1f33", -1.56, 2.44, 3.12, 1.22)
    box(pen, whitewash, -1.5, 2.5, 3.0, 1.1)
    box(pen, "#da1a35", -1.42, 2.58, 2.84, 0.94)
    sign(pen, "#ffffff", "FINISH", xy(0.0, 3.05), 0.76, widest: 2.6)
  })
}

// Where the goat's thought goes in the replay.
import ../rules/race { player_lane }
import ./area { Area }
import ./camera { Camera, Place, far_rail }
import ./plane { Point, xy }
import ./pose { Pose }
import ./screen { Screen }
import ./track

// The dots lead to it from her horns.
pub data Bubble { center: Point, dots: List<Dot> }
pub data Dot { center: Point, radius: F64 }

// It keeps off every runner and panel, and is none if there's no room for that. Where it can, it
// keeps off the part of the picture that's `chalked` too, and off the finish sign.
pub fn place(
  camera: Camera,
  screen: Screen,
  poses: [Pose],
  chalked: Area,
  radius: Point,
) -> Bubble? {
  nose = poses[player_lane].goat.spot
  horns = camera.project(nose + Place { along: -0.15, across: 0.0, height: 1.2 })
  wanted = wanted_center(camera, screen, horns, radius)
  runners = poses.flat_map(pose => pose.areas(camera))
  taken = runners + screen.panels()
  center = screen.whole().free_spot(wanted, radius, taken + [chalked, track.finish_sign(camera)])
    else try screen.whole().free_spot(wanted, radius, taken)

  dots = dots_between(horns, center, radius).filter(dot => {
    area = Area.centered(dot.center, xy(dot.radius, dot.radius))
    not runners.any(runner => runner.overlaps(area))
  })

  Bubble { center, dots }
}

// Over the crowd, no rival can jostle it. A tight shot has the graphics there, and then it goes
// just ahead of her.
fn wanted_center(camera: Camera, screen: Screen, horns: Point, radius: Point) -> Point {
  gallery = camera.project(Place { along: 0.0, across: far_rail, height: 2.15 }).y
  if gallery < screen.room().top - 2.0 * radius.y {
    return horns + xy(1.5 * radius.x, -2.0 * radius.y)
  }

  xy(horns.x + 0.3 * radius.x, gallery - radius.y)
}

fn dots_between(horns: Point, center: Point, radius: Point) -> List<Dot> {
  away = horns - center
  rim = center + away / xy(away.x / radius.x, away.y / radius.y).length()
  [0.15, 0.35, 0.6, 0.85].map(part => {
    Dot { center: horns.toward(rim, part), radius: (0.06 + 0.13 * part) * radius.y }
  })
}

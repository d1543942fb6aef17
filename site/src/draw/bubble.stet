// Where the goat's thought goes in the replay.
import ./camera { Camera, Place, far_rail }
import ./plane { Point, xy }
import ./pose { Pose }

// The dots lead to it from her horns.
pub data Bubble { center: Point, dots: List<Dot> }
pub data Dot { center: Point, radius: F64 }

// The bubble's center stays above and left of `corner`, clear of the rivals and the close-up.
pub fn place(camera: Camera, pose: Pose, radius: Point) -> Bubble {
  horns = camera.project(pose.goat.spot + Place { along: -0.15, across: 0.0, height: 1.2 })
  gallery = camera.project(Place { along: 0.0, across: far_rail, height: 1.1 }).y
  corner = xy(0.52 * camera.size.x, max(gallery, 0.3 * camera.size.y))
  center = xy(min(horns.x + 0.3 * radius.x, corner.x), min(horns.y - 2.5 * radius.y, corner.y))
  dots = [0.25, 0.5, 0.75].map(part => Dot {
    center: horns.toward(center + xy(0.0, radius.y), part),
    radius: (0.06 + 0.18 * part) * radius.y,
  })

  Bubble { center, dots }
}

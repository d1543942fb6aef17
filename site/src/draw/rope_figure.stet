// The rope is drawn straight only when it's taut, and otherwise hangs by its slack.
import ../rules/rope { Rope, whole_rope }
import ../rules/styles { effort_of }
import ../rules/units { in_meters }
import ./camera { Camera, Place }
import ./goat_figure
import ./paint { Pen, line }
import ./plane { Point, mix, polar, wave }
import ./pose { Pose }
import ./sprinter { looseness }

pub const hemp = "#f1dfae"
pub const alarm = "#ff4b3e"

const pieces = 14

pub fn draw(pen: Pen, camera: Camera, pose: Pose, hand: Point) {
  points = course(pose, hand).map(place => camera.project(place))
  width = 0.026 * camera.scale_at(pose.goat.spot.across)
  line(pen, "#3d2c1280", width * 1.6, points)
  line(pen, if pose.pair.rope.is_sliding() { alarm } else { hemp }, width, points)
}

// The places that the rope passes through, from her collar to its free end.
fn course(pose: Pose, hand: Point) -> List<Place> {
  collar = above(pose.goat.spot, goat_figure.collar(pose))
  if not pose.pair.rope.is_held() { return trailing(collar, looseness(pose)) }
  fist = above(pose.jockey.spot, hand)
  hanging(collar, fist, sag(pose.pair.rope)) + tail(pose, fist)
}

fn above(spot: Place, point: Point) -> Place {
  Place { ..spot, along: spot.along + point.x, height: point.y }
}

// This is the depth of a parabola that's longer than its span by the slack.
fn sag(rope: Rope) -> F64 {
  (3.0 / 8.0 * in_meters(rope.span) * in_meters(max(-rope.stretch(), 0))).sqrt()
}

fn hanging(from: Place, to: Place, depth: F64) -> List<Place> {
  List.filled_by(pieces + 1, i => {
    part = F64(i) / F64(pieces)
    place = from + (to - from) * part
    Place { ..place, height: max(place.height - 4.0 * depth * part * (1.0 - part), 0.0) }
  })
}

// The tail hangs from his fist, and streams out as he speeds up.
fn tail(pose: Pose, fist: Place) -> List<Place> {
  wind = effort_of(pose.pair.jockey)
  var places = List<Place>(), end = fist
  for i in 0..6 {
    angle = -1.6 - wind * (1.0 + 0.3 * wave(2.0 * pose.jockey.phase - F64(i) / 6.0))
    piece = polar(in_meters(pose.pair.rope.tail) / 6.0, angle)
    end = end + Place { along: piece.x, across: 0.0, height: piece.y }
    places.push(end)
  }

  places
}

fn trailing(collar: Place, fallen: F64) -> List<Place> {
  end = Place {
    ..collar,
    along: collar.along - in_meters(whole_rope),
    height: mix(1.22, 0.0, fallen),
  }

  hanging(collar, end, 0.35 * fallen)
}

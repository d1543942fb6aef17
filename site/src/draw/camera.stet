// A camera that runs on a rail beside the track.
import ../rules/course { lane_count, lane_width, middle_of }
import ../rules/race { player_lane }
import ../rules/units { in_meters }
import ./plane { Point, xy }

pub const far_rail = in_meters(lane_count * lane_width)

// The camera is focused on the middle of the player's lane, from this many meters away.
pub const focus = in_meters(middle_of(player_lane))
const range = 13.0

// A point of the course or above it, in meters.
pub data Place { along: F64, across: F64, height: F64 = 0.0 }
pub Place is vector

pub data Camera {
  size: Point,
  // The part of the track that's straight ahead of it, and the x at which that's seen.
  along: F64,
  axis: F64,
  // The pixels in a meter, and the y of the grass, at the middle of the player's lane.
  scale: F64,
  ground: F64,
  // How high the camera is, in meters.
  elevation: F64,
}

// The live camera keeps the player's goat at one point of the picture, and never cuts away, so a
// pointer that's held still is always the same distance ahead of her.
pub fn Camera.tracking(size: Point, nose: F64) -> Camera {
  scale = min(size.x / 11.0, size.y / 6.2)
  elevation = min(0.74 * size.y / scale, 11.0)

  // A tall window leaves more grass below the runners, for a thumb and for the analyst's desk.
  ground = size.y * (if size.x < size.y { 0.68 } else { 0.76 })
  Camera { size, along: nose + 0.1, axis: size.x / 2.0, scale, ground, elevation }
}

// The finalists on their marks, beside the title card, or below it in a tall window.
pub fn Camera.line_up(size: Point) -> Camera {
  axis = size.x / 2.0
  if size.x < size.y {
    return Camera {
      size,
      along: -1.8,
      axis,
      scale: size.x / 4.8,
      ground: 0.91 * size.y,
      elevation: 5.5,
    }
  }

  Camera {
    size,
    along: 0.05,
    axis,
    scale: min(size.x / 8.6, size.y / 5.6),
    ground: 0.88 * size.y,
    elevation: 5.8,
  }
}

// The same picture, with each point of it moved to `point * zoom + shift`.
pub fn Camera.reframed(self, zoom: F64, shift: Point) -> Camera {
  (axis, ground) = (zoom * @axis + shift.x, zoom * @ground + shift.y)
  Camera { ..self, axis, ground, scale: zoom * @scale }
}

pub fn Camera.scale_at(self, across: F64) -> F64 { @scale * range / (range + across - focus) }

pub fn Camera.project(self, place: Place) -> Point {
  scale = @scale_at(place.across)
  horizon = @ground - @elevation * @scale
  xy(@axis + (place.along - @along) * scale, horizon + (@elevation - place.height) * scale)
}

pub fn Camera.on_grass(self, along: F64, across: F64) -> Point { @project(Place { along, across }) }

// Of things that stand every `spacing` meters beside the track, the numbers of those in view.
pub fn Camera.in_view(self, spacing: F64, across: F64) -> List<Int> {
  scale = @scale_at(across)
  first = ((@along - @axis / scale) / spacing).floor().to_int_clamped() - 1
  List.filled_by((@size.x / scale / spacing).to_int_clamped(0, 400) + 4, i => first + i)
}

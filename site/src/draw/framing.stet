// Shrinks and shifts a camera's picture until all that matters in it can be seen.
import ./area { Area }
import ./camera { Camera }
import ./plane { xy }

// Something that has to be seen. Its `margin` is measured from each side, and stays the same size
// when the picture shrinks, as a line of chalk does.
pub data Subject { area: Area, margin: Area = Area(0.0, 0.0, 0.0, 0.0) }

// A window that needs fewer pixels than this to the meter is too small to be helped.
const least_scale = 2.0

// Changes the picture as little as will bring every subject inside `room`.
pub fn fit(camera: Camera, subjects: [Subject], room: Area) -> Camera {
  zoom = zoom_for(subjects, room)
  if zoom * camera.scale < least_scale { return camera }
  var shift = xy(camera.axis, camera.ground) * (1.0 - zoom)
  for subject in subjects {
    Subject { area, margin } = subject
    shift.x = max(shift.x, room.left - margin.left - zoom * area.left)
    shift.x = min(shift.x, room.right - margin.right - zoom * area.right)
    shift.y = max(shift.y, room.top - margin.top - zoom * area.top)
    shift.y = min(shift.y, room.bottom - margin.bottom - zoom * area.bottom)
  }

  camera.reframed(zoom, shift)
}

// Any subject may turn out to be the first from the left or the top, and any the last.
fn zoom_for(subjects: [Subject], room: Area) -> F64 {
  var zoom = 1.0
  for first in subjects {
    for last in subjects {
      span = last.area.end() - first.area.start()
      space = room.end() - room.start() - (last.margin.end() - first.margin.start())
      if span.x > 0.0 { zoom = min(zoom, space.x / span.x) }
      if span.y > 0.0 { zoom = min(zoom, space.y / span.y) }
    }
  }

  zoom
}

test "a reframed picture is the same one, only shrunk and shifted" (
  along: u8,
  across: u8,
  zoom: u8,
) {
  camera = Camera.tracking(xy(1100.0, 700.0), 12.0)
  place = Place { along: F64(along) / 10.0, across: F64(across) / 10.0, height: 1.5 }
  (part, shift) = (F64(zoom) / 255.0, xy(130.0, -45.0))
  moved = camera.project(place) * part + shift
  expect (camera.reframed(part, shift).project(place) - moved).length() < 1e-6
}

test "the crowd reaches both edges of a picture that's been shifted" {
  camera = Camera.tracking(xy(1100.0, 700.0), 12.0).reframed(0.2, xy(each(-100.0, 950.0), 0.0))
  xs = camera.in_view(0.62, far_rail).map(i => camera.on_grass(0.62 * F64(i), far_rail).x)
  expect xs[0] < 0.0 and xs[xs.size - 1] > 1100.0
}

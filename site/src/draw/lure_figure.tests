test "the lure is drawn under the pointer, in a window of any shape and all down the track" {
  size = each(xy(1280.0, 800.0), xy(844.0, 390.0), xy(390.0, 800.0))
  point = xy(0.8 * size.x, 0.7 * size.y)
  lure = lure_at(Camera.tracking(size, 0.0), 0.0, point)
  expect (point_of(Camera.tracking(size, 150.0), 150.0, lure) - point).length() < 0.01
}

test "a pointer that's back where it was is on its mark, anywhere in any window" (x: u8, y: u8) {
  size = each(xy(2560.0, 1080.0), xy(1280.0, 800.0), xy(844.0, 390.0), xy(390.0, 800.0))
  camera = Camera.tracking(size, 0.0)
  point = xy(size.x * F64(x), size.y * F64(y)) / 255.0
  back = point + each(xy(0.0, 0.0), xy(15.0, -15.0))
  expect is_on_mark(camera, lure_at(camera, 0.0, point), lure_at(camera, 0.0, back))
}

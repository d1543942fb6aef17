// Upright rectangles of the picture, in pixels from its top left corner.
import ./plane { Point }

pub data Area { left: F64, top: F64, right: F64, bottom: F64 }

pub fn Area.new(left: F64, top: F64, right: F64, bottom: F64) -> Area {
  Area { left, top, right, bottom }
}

pub fn Area.centered(center: Point, radius: Point) -> Area {
  Area(center.x - radius.x, center.y - radius.y, center.x + radius.x, center.y + radius.y)
}

pub fn Area.contains(self, other: Area) -> Bool {
  @left <= other.left and other.right <= @right and @top <= other.top and other.bottom <= @bottom
}

pub fn Area.overlaps(self, other: Area) -> Bool {
  @left < other.right and other.left < @right and @top < other.bottom and other.top < @bottom
}

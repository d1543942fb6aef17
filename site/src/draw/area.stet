// Upright rectangles of the picture, in pixels from its top left corner.
import ./plane { Point, xy }

pub data Area { left: F64, top: F64, right: F64, bottom: F64 }

pub fn Area.new(left: F64, top: F64, right: F64, bottom: F64) -> Area {
  Area { left, top, right, bottom }
}

pub fn Area.centered(center: Point, radius: Point) -> Area {
  Area(center.x - radius.x, center.y - radius.y, center.x + radius.x, center.y + radius.y)
}

pub fn Area.around(points: [Point]) -> Area {
  var area = Area.centered(points[0], xy(0.0, 0.0))
  for point in points {
    (area.left, area.right) = (min(area.left, point.x), max(area.right, point.x))
    (area.top, area.bottom) = (min(area.top, point.y), max(area.bottom, point.y))
  }

  area
}

pub fn Area.widened(self, margin: F64) -> Area {
  Area(@left - margin, @top - margin, @right + margin, @bottom + margin)
}

pub fn Area.start(self) -> Point { xy(@left, @top) }

pub fn Area.end(self) -> Point { xy(@right, @bottom) }

pub fn Area.contains(self, other: Area) -> Bool {
  @left <= other.left and other.right <= @right and @top <= other.top and other.bottom <= @bottom
}

pub fn Area.overlaps(self, other: Area) -> Bool {
  @left < other.right and other.left < @right and @top < other.bottom and other.top < @bottom
}

// The center nearest to `wanted` at which something of this `radius` is inside the area, and clear
// of all that's `taken`. It can only be in line with `wanted`, or up against an edge.
pub fn Area.free_spot(self, wanted: Point, radius: Point, taken: [Area]) -> Point? {
  reach = radius + xy(1.0, 1.0)
  stops = [wanted, @start() + reach, @end() - reach]
    + taken.flat_map(other => [other.start() - reach, other.end() + reach])
  stops
    .flat_map(column => stops.map(row => xy(column.x, row.y)))
    .filter(center => @has_room_for(Area.centered(center, radius), taken))
    .min_by(center => (center - wanted).length())
}

fn Area.has_room_for(self, area: Area, taken: [Area]) -> Bool {
  @contains(area) and not taken.any(other => other.overlaps(area))
}

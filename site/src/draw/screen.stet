// The replay's picture, and the panels that lie over it.
import ./area { Area }
import ./plane { Point }

// The graphics are along the top, and the desk along the bottom.
pub data Screen { size: Point, graphics: List<Area>, desk: Area }

pub fn Screen.whole(self) -> Area { Area(0.0, 0.0, @size.x, @size.y) }

pub fn Screen.panels(self) -> List<Area> { @graphics + [@desk] }

// The band between the graphics and the desk.
pub fn Screen.room(self) -> Area {
  Area(0.0, @graphics.map(panel => panel.bottom).max() else 0.0, @size.x, @desk.top)
}

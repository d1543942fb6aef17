// What the tests of the replay's shots share.
import ../rules/tape_helpers { Move, record_pointers, tick_by_tick }
import ../rules/tape { Tape }
import ../rules/terms { Terms }
import ./area { Area }
import ./camera { Camera, Place }
import ./lure_figure { kept_in_view }
import ./plane { Point, xy }
import ./pose { Pose }
import ./screen { Screen }
import ./sprinter { Sprinter }

// The panels as Chromium lays them out. The last two windows are the smallest that README.md
// allows.
pub const screens: List<Screen> = [
  Screen {
    size: xy(2560.0, 1080.0),
    graphics: [Area(22, 22, 375, 221), Area(1155, 22, 1405, 159), Area(2061, 22, 2538, 321)],
    desk: Area(22, 936, 2538, 1058),
  },
  Screen {
    size: xy(1100.0, 700.0),
    graphics: [Area(14, 14, 236, 139), Area(471, 14, 629, 100), Area(785, 14, 1086, 202)],
    desk: Area(14, 598, 1086, 686),
  },
  Screen {
    size: xy(390.0, 800.0),
    graphics: [Area(11, 11, 185, 109), Area(11, 115, 185, 183), Area(191, 11, 379, 156)],
    desk: Area(11, 624, 379, 789),
  },
  Screen {
    size: xy(844.0, 390.0),
    graphics: [Area(5, 5, 180, 104), Area(360, 5, 484, 73), Area(603, 5, 839, 131)],
    desk: Area(5, 323, 839, 385),
  },
  Screen {
    size: xy(568.0, 320.0),
    graphics: [Area(5, 5, 180, 104), Area(197, 5, 321, 73), Area(327, 5, 563, 131)],
    desk: Area(5, 236, 563, 315),
  },
  Screen {
    size: xy(320.0, 568.0),
    graphics: [Area(4, 11, 169, 109), Area(4, 115, 169, 183), Area(172, 11, 316, 155)],
    desk: Area(11, 392, 309, 557),
  },
]

// In a race with a record line, the gap hangs under the clock. It's just over half as tall.
pub fn with_gap(screen: Screen) -> Screen {
  var taller = copy screen
  taller.graphics[1].bottom += 0.55 * (screen.graphics[1].bottom - screen.graphics[1].top)
  taller
}

pub type ScreenNumber = Int where 0 <= it < 6

pub fn is_plain_to_see(screen: Screen, center: Point, radius: F64) -> Bool {
  area = Area.centered(center, xy(radius, radius))
  screen.whole().contains(area) and not screen.panels().any(panel => panel.overlaps(area))
}

// The outermost points of a pair as they're drawn: their feet, his hands and head, and her nose,
// horns and tail.
pub fn extremities(camera: Camera, pose: Pose) -> List<Point> {
  body = Sprinter(pose, pose.jockey.feet_seen_by(camera))
  his = [
    body.far_leg.ball, body.near_leg.ball, body.far_leg.ankle, body.near_leg.ankle,
    body.free_arm.hand, body.rope_arm.hand, body.hip, body.shoulder + xy(0.05, 0.38),
  ]
  hers = pose.goat.feet_seen_by(camera) + [xy(0.0, 0.9), xy(-0.35, 1.22), xy(-1.37, 0.95)]
  his.map(point => seen(camera, pose.jockey.spot, point))
    + hers.map(point => seen(camera, pose.goat.spot, point))
}

fn seen(camera: Camera, spot: Place, point: Point) -> Point {
  camera.project(spot + Place { along: point.x, across: 0.0, height: point.y })
}

// The page never gives the race a pointer that's beyond the ring's limits.
pub fn record_wandering(moves: [Move]) -> Tape {
  record_pointers(Terms { form: 1 }, tick_by_tick(moves).map(kept_in_view))
}

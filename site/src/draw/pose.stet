// Where a pair is at any instant of a tape. Screens and slow motion both fall between its ticks.
import ../rules/course { Lane }
import ../rules/gait { Gait }
import ../rules/pair { Pair }
import ../rules/tape { Tape }
import ../rules/units { Spot, in_meters }
import ./area { Area }
import ./camera { Camera, Place }
import ./plane { Point, xy }

// `spot` is on the grass, under a goat's nose or a jockey's fist.
pub data Runner { spot: Place, phase: F64, feet: List<Place> }

pub data Pose { pair: Pair, goat: Runner, jockey: Runner }

// `time` is in ticks from the start.
pub fn Pose.at(tape: Tape, lane: Lane, time: F64) -> Pose {
  before = tape.frame_at(time).pairs[lane]
  after = tape.frame_at(time.floor() + 1.0).pairs[lane]
  part = time - time.floor()
  goat = runner(before.goat.nose, before.hooves).toward(runner(after.goat.nose, after.hooves), part)
  jockey =
    runner(before.jockey.fist, before.feet).toward(runner(after.jockey.fist, after.feet), part)
  Pose { pair: before, goat, jockey }
}

pub fn place_of(spot: Spot, height: Int = 0) -> Place {
  Place { along: in_meters(spot.along), across: in_meters(spot.across), height: in_meters(height) }
}

fn runner(spot: Spot, gait: Gait) -> Runner {
  feet = gait.feet.map(foot => place_of(foot.spot, height: foot.height))
  Runner { spot: place_of(spot), phase: gait.phase, feet }
}

fn Runner.toward(self, later: Runner, part: F64) -> Runner {
  Runner {
    spot: @spot + (later.spot - @spot) * part,
    phase: @phase + (later.phase - @phase).floor_mod(1.0) * part,
    feet: List.filled_by(@feet.size, i => @feet[i] + (later.feet[i] - @feet[i]) * part),
  }
}

// A figure is drawn flat, in meters from its spot. These are the points of that flat picture that
// the camera sees exactly on top of its feet.
pub fn Runner.feet_seen_by(self, camera: Camera) -> List<Point> {
  (origin, scale) = (camera.project(@spot), camera.scale_at(@spot.across))
  @feet.map(foot => {
    seen = camera.project(foot)
    xy(seen.x - origin.x, origin.y - seen.y) / scale
  })
}

// The parts of the picture that the goat and her jockey stay within, all through their strides.
pub fn Pose.areas(self, camera: Camera) -> List<Area> {
  [
    @goat.area(camera, behind: 1.6, ahead: 0.1, tall: 1.3),
    @jockey.area(camera, behind: 1.8, ahead: 0.3, tall: 2.15),
  ]
}

fn Runner.area(self, camera: Camera, behind: F64, ahead: F64, tall: F64) -> Area {
  (origin, scale) = (camera.project(@spot), camera.scale_at(@spot.across))
  Area.around([origin - xy(behind, tall) * scale, origin + xy(ahead, 0.1) * scale])
}

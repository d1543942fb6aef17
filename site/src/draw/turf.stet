// The prints that a pair leave in the grass, and the flecks that they kick up. Both are read from
// the tape, so they're the same in the replay.
import ../rules/course { Lane }
import ../rules/gait { Gait }
import ../rules/soft_ground { is_soft }
import ../rules/styles
import ../rules/tape { Tape }
import ../rules/units { Spot, second }
import ./camera { Camera, Place }
import ./paint { Pen, oval }
import ./plane { scatter }
import ./pose { place_of }
import ./wet

// The grass has sprung back after this many ticks.
const print_life = 70

pub fn draw(pen: Pen, camera: Camera, tape: Tape, lane: Lane, time: F64) {
  now = tape.frame_at(time).tick
  for tick in max(now - print_life, 0)..now {
    before = tape.frames[tick].pairs[lane]
    after = tape.frames[tick + 1].pairs[lane]
    age = (time - F64(tick + 1)) / F64(second)
    force = styles.gallop_of(before.goat)
    for (spot, radius) in lifted(before.feet, after.feet, 0.11)
        + lifted(before.hooves, after.hooves, 0.05) {
      if is_soft(tape.latest().terms.patch, spot) {
        wet.splash(pen, camera, place_of(spot), age, force, tick)
      } else {
        divot(pen, camera, place_of(spot), radius, age, force, tick)
      }
    }
  }
}

fn lifted(before: Gait, after: Gait, print_radius: F64) -> List<(Spot, F64)> {
  var prints = List<(Spot, F64)>()
  for i, foot in before.feet {
    if foot.is_down() and not after.feet[i].is_down() { prints.push((foot.spot, print_radius)) }
  }

  prints
}

fn divot(pen: Pen, camera: Camera, place: Place, radius: F64, age: F64, force: F64, seed: Int) {
  scale = camera.scale_at(place.across)
  size = radius * scale * (3.0 - 3.0 * age * F64(second) / F64(print_life)).clamp(0.0, 1.0)
  oval(pen, "#1c4d1f70", camera.project(place), size, 0.3 * size)
  for i in 0..3 {
    height = (force * (1.0 + 1.8 * scatter(seed, i)) - 4.9 * age) * age
    if height <= 0.0 { continue }
    fleck = place + Place { along: -2.5 * scatter(seed, i + 3) * age, across: 0.0, height }
    oval(
      pen,
      "#c9ec7c",
      camera.project(fleck),
      0.035 * scale,
      0.011 * scale,
      tilt: 14.0 * age + F64(i),
    )
  }
}

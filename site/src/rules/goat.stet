// A goat runs after a lure, and the further ahead it is, the faster she wants to go.
import ./course { leeway }
import ./units {
  Share, Spot, centimeter, full, meter, meter_per_second, meter_per_second_squared, second,
}

pub const nose_to_collar = 42 * centimeter
pub const top_speed = 18 * meter_per_second

const hardest_spurt = 13 * meter_per_second_squared
const hardest_stop = 5 * meter_per_second_squared

// A lure that's closer than this isn't worth running for.
const dull_lead = 45 * centimeter

// A lure that's closer than this would barely get her home in the stewards' time. She puts up with
// it for long enough to allow a gentle start.
const dawdling_lead = 135 * centimeter
const patience = 5 * second

// What a goat chases: how far it is ahead of her nose, and above the level of her nose. The
// player's lure is the pointer.
pub data Lure { lead: Int = 0, height: Int = 0 }

pub data Goat {
  nose: Spot,
  speed: Int = 0,
  // How far she has turned to look at the camera.
  stare: Share = 0,
  // For how many ticks running she has been led at a dawdle.
  dawdled_for: Int = 0,
}

pub fn Goat.collar(self) -> Spot { Spot { ..@nose, along: @nose.along - nose_to_collar } }

pub fn Goat.is_staring(self) -> Bool { @stare == full }

// Each meter of lead is worth three and a half meters a second.
pub fn Lure.wanted_speed(self) -> Int { (@lead * 7 / (2 * second)).clamp(0, top_speed) }

// The goat one tick later. `load` is how much the rope holds her back.
pub fn Goat.chase(self, lure: Lure, load: Int, lane_middle: Int) -> Goat {
  effort = min((lure.wanted_speed() - @speed) * 3 / second, hardest_spurt)
  speed = (@speed + max(effort - load, -hardest_stop)).clamp(0, top_speed)
  is_settling = lure.wanted_speed() == 0 and speed < meter_per_second / 10
  step = if is_settling { 0 } else { speed }

  // She can only veer as she runs, so she never slides sideways.
  wanted_across = lane_middle + (lure.height / 2).clamp(-leeway, leeway)
  veer = ((wanted_across - @nose.across) / 20).clamp(-step / 8, step / 8)

  dawdled_for = if lure.lead < dawdling_lead { @dawdled_for + 1 } else { 0 }
  turn = if lure.lead < dull_lead or dawdled_for > patience { full / 50 } else { -full / 20 }
  Goat {
    nose: Spot { along: @nose.along + step, across: @nose.across + veer },
    speed: step,
    stare: (@stare + turn).clamp(0, full),
    dawdled_for,
  }
}

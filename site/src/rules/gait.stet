// Where a runner's feet are. They're part of the race itself, and the pictures bend the legs to
// meet them, so a foot that's down can't skate.
import math { pi, tau }
import ./units { Spot, centimeter, from_meters, in_meters }

pub data Foot {
  spot: Spot,
  height: Size,
  // How many meters ahead of its hip it was when it was last on the grass.
  push_off: F64,
  // For how many ticks running it has been down, or has been up, counting this one.
  ticks: Int = 1,
}

pub fn Foot.is_down(self) -> Bool { @height == 0 }

// Where a leg's hip is, in meters from the runner's own spot, and by what part of a stride the leg
// follows the first one.
pub data Leg { along: F64, across: F64, lag: F64 }

// How a runner is moving just now. The lengths are in meters.
pub data Style {
  legs: List<Leg>,
  // The ground that's covered between one landing of a foot and its next.
  stride: F64,
  // The ground that's covered while a foot is down.
  contact: F64,
  // How high a foot is carried, and how far it's flung behind and in front.
  lift: F64,
  flare: F64,
}

// `phase` goes from 0 to 1 in each stride.
pub data Gait { phase: F64, feet: List<Foot> }

// A runner who stops in mid-stride finishes the step at this rate, and isn't left on one leg.
const settling_rate = 0.012

// One whose foot is being left behind, as happens in a hard stop, takes a quick step.
const catching_rate = 0.05

// A foot can travel 20 centimeters in the tick in which it lifts or lands. Any lower than this, and
// slow motion would show it sliding along the grass.
const least_height = 2 * centimeter

// The fewest ticks for which a foot stays down, and stays up.
const shortest_stance = 2
const shortest_swing = 10

// What it means not to skate, from one tick to the next. The limits are written out, so that they
// don't follow a change to the constants.
pub spec fn keeps_grip(before: Gait, after: Gait) -> Bool {
  after.feet.size == before.feet.size and every i in 0..before.feet.size {
    (was, now) = (before.feet[i], after.feet[i])
    not slides(was, now) and not skims(now) and not flickers(was, now)
  }
}

spec fn slides(was: Foot, now: Foot) -> Bool {
  was.height == 0 and now.height == 0 and now.spot != was.spot
}

spec fn skims(foot: Foot) -> Bool { 0 < foot.height < 2 * centimeter }

// It lifts or lands too soon, or loses count of how long it has waited.
spec fn flickers(was: Foot, now: Foot) -> Bool {
  if (was.height == 0) == (now.height == 0) { return now.ticks != was.ticks + 1 }
  now.ticks != 1 or was.ticks < (if was.height == 0 { 2 } else { 10 })
}

pub fn Gait.standing(body: Spot, style: Style) -> Gait {
  phase = 0.05
  Gait { phase, feet: style.legs.map(leg => style.place(leg, body, phase, 0.0)) }
}

// The gait once its runner has gone `moved` further, to `body`.
pub fn Gait.next(self, body: Spot, moved: Int, style: Style) -> Gait {
  claim keeps_grip(self, result)

  phase = (@phase + max(in_meters(moved) / style.stride, @least_rate(style))).floor_mod(1.0)
  feet = List.filled_by(@feet.size, i => {
    @feet[i].toward(style.place(style.legs[i], body, phase, @feet[i].push_off), style.legs[i], body)
  })

  Gait { phase, feet }
}

fn Gait.least_rate(self, style: Style) -> F64 {
  if @feet.any(foot => foot.is_down() and foot.push_off < -0.55 * style.contact) {
    return catching_rate
  }

  if @feet.all(foot => foot.is_down()) { 0.0 } else { settling_rate }
}

fn Foot.toward(self, wanted: Foot, leg: Leg, body: Spot) -> Foot {
  if @is_down() and (wanted.is_down() or @ticks < shortest_stance) {
    push_off = in_meters(@spot.along - body.along) - leg.along
    return Foot { ..self, push_off, ticks: @ticks + 1 }
  }

  if @is_down() or (wanted.is_down() and @ticks >= shortest_swing) { return wanted }
  Foot { ..wanted, height: max(wanted.height, least_height), ticks: @ticks + 1 }
}

// Where a leg's foot would be at this phase, if it were free to move.
fn Style.place(self, leg: Leg, body: Spot, phase: F64, push_off: F64) -> Foot {
  own_phase = (phase - leg.lag).floor_mod(1.0)
  stance = @contact / @stride
  if own_phase < stance {
    ahead = @contact * (0.5 - own_phase / stance)
    return Foot { spot: leg.spot(body, ahead), height: 0, push_off: ahead }
  }

  swing = (own_phase - stance) / (1.0 - stance)
  eased = (1.0 - (pi * swing).cos()) / 2.0
  ahead = push_off + (@contact / 2.0 - push_off) * eased - @flare * (tau * swing).sin()

  // The heel kicks up early in the swing, and the foot reaches out low at the end.
  height = @lift * (pi * swing).sin() * (1.0 + 0.35 * (pi * swing).cos())
  Foot { spot: leg.spot(body, ahead), height: max(from_meters(height), least_height), push_off }
}

fn Leg.spot(self, body: Spot, ahead: F64) -> Spot {
  Spot {
    along: body.along + from_meters(@along + ahead),
    across: body.across + from_meters(@across),
  }
}

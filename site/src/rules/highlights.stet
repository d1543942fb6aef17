// The turning points of a race, found on its tape, and what the analyst makes of each.
import ./figures { clock, inches_left, mph }
import ./jockey { solo_speed }
import ./race { Race, player_lane }
import ./roster
import ./soft_ground { is_soft }
import ./tape { Tape }
import ./units { foot, inch, meter_per_second, second }

// `thought` is what the analyst believes that the goat was thinking.
pub table Kind | title: Str     | thought: Str {
  start        | "The break"    | "“What is that?”"
  stare        | "The look"     | "“Am I on?”"
  snatch       | "The snatch"   | "“It’s getting away!”"
  towed        | "The tow"      | "“It may be a mango.”"
  flight       | "Full flight"  | "“I am the wind.”"
  patch        | "The patch"    | "“Lovely and cool.”"
  drop         | "The parting"  | "“I feel lighter.”"
  finish       | "The line"     | "“So, about that mango.”"
  out_of_time  | "The stewards" | "“What’s the hurry?”"
}

pub data Highlight { kind: Kind, tick: Int, analysis: Text }

const surname = roster.in_lane(player_lane).surname

// These are in order of time, and there's always at least the start.
pub fn find(tape: Tape) -> List<Highlight> {
  // The replay shows whichever is nearest, so each needs a tick of its own.
  claim every i in 1..result.size { result[i - 1].tick < result[i].tick }

  decided = tape.frames.find_where(frame => not frame.player().is_racing())
  frames = tape.frames[..(decided else (tape.frames.size - 1)) + 1]
  found = [
    start(frames),
    stare(frames),
    snatch(frames),
    towed(frames),
    flight(frames),
    patch(frames),
    ending(frames),
  ]
  set_apart(found.filter_map(highlight => highlight).sorted_by(highlight => highlight.tick))
}

// Of two on one tick, the first is moved back, which leaves the ending exactly where it was.
fn set_apart(take reel: List<Highlight>) -> List<Highlight> {
  claim every i in 1..result.size { result[i - 1].tick < result[i].tick }

  for i in reverse 1..reel.size { reel[i - 1].tick = min(reel[i - 1].tick, reel[i].tick - 1) }

  reel
}

fn start(frames: [Race]) -> Highlight? {
  frame = frames[min(second / 3, frames.size - 1)]
  feet = (F64(frame.pointer.lead.abs()) / F64(foot)).to_fixed(1)
  side = if frame.pointer.lead < 0 { "behind" } else { "ahead of" }
  analysis = "The chalk is your pointer, and so her mind. Here it’s {feet} feet {side} her nose."
  Highlight { kind: :start, tick: frame.tick, analysis }
}

fn stare(frames: [Race]) -> Highlight? {
  tick = try frames.find_where(frame => frame.player().goat.is_staring())
  ticks = frames.count(frame => frame.player().goat.is_staring())
  analysis = "Straight down the lens, for {clock(ticks)} seconds in all. You can’t coach that."
  Highlight { kind: :stare, tick, analysis }
}

// This is the middle of the unbroken slide that cost the most rope.
fn snatch(frames: [Race]) -> Highlight? {
  var worst = 0, tick = 0, lost = 0, began = 0
  for frame in frames {
    slip = frame.player().rope.slip
    if slip == 0 { (lost, began) = (0, frame.tick) } else { lost += slip }
    if lost > worst { (worst, tick) = (lost, (began + frame.tick + 1) / 2) }
  }

  if worst < 2 * inch { return none }
  analysis = "Her thinking races ahead, and it costs {surname} {worst / inch} inches. Watch him fight for each."
  Highlight { kind: :snatch, tick, analysis }
}

fn towed(frames: [Race]) -> Highlight? {
  tick = try frames.find_where(frame => frame.player().jockey.speed > solo_speed)
  analysis =
    "{surname} passes {mph(solo_speed)} mph, his lifetime best. From here on it’s a partnership."
  Highlight { kind: :towed, tick, analysis }
}

// His very fastest is often on the line, which has a highlight of its own, so this is where he
// first comes close to it.
fn flight(frames: [Race]) -> Highlight? {
  top = try frames.map(frame => frame.player().jockey.speed).max()
  if top < solo_speed + 2 * meter_per_second { return none }
  tick = try frames.find_where(frame => frame.player().jockey.speed >= top * 97 / 100)
  speed = mph(frames[tick].player().jockey.speed)
  analysis = "{speed} mph, barefoot. Hips high, head still. That is years of dawns on the sand."
  Highlight { kind: :flight, tick, analysis }
}

fn patch(frames: [Race]) -> Highlight? {
  tick = try frames.find_where(frame => is_wading(frame) and frame.player().rope.is_held())
  before = inches_left(frames[tick].player().rope).with_noun("inch", "inches")
  outcome = if frames[tick..].first_where(frame => not is_wading(frame)) is some(after) {
    ", and leaves it with {inches_left(after.player().rope)}"
  } else {
    ""
  }

  analysis = "{surname} hits the soft ground with {before}{outcome}. She hardly notices."
  Highlight { kind: :patch, tick, analysis }
}

fn is_wading(frame: Race) -> Bool { is_soft(frame.terms.patch, frame.player().jockey.fist) }

fn ending(frames: [Race]) -> Highlight? {
  frame = try frames.last()
  (pair, tick) = (frame.player(), frame.tick)
  if not frame.is_decided() { return none }
  if pair.verdict is :finished(_) {
    inches = inches_left(pair.rope).with_noun("inch", "inches")
    analysis = "Nose on the line, {inches} in hand. She planned every step of it."
    return Highlight { kind: :finish, tick, analysis }
  }

  yards = figures.yards_to_go(pair).with_noun("yard", "yards")
  if frame.is_out_of_time() {
    analysis =
      "The stewards’ 45 seconds are up, with {yards} to go. She’s out of time, and unbothered."
    return Highlight { kind: :out_of_time, tick, analysis }
  }

  Highlight { kind: :drop, tick, analysis: "With {yards} to go, she decides on a solo career." }
}

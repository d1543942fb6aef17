// A goat, her jockey and the rope between them.
import ./course { Lane, finish_line, leeway, middle_of }
import ./gait { Gait, keeps_grip }
import ./goat { Goat, Lure, nose_to_collar, top_speed }
import ./jockey { Jockey, clearance, solo_speed }
import ./rope { Rope, Tail, whole_rope, whole_tail }
import ./soft_ground { Patch, is_soft }
import ./styles
import ./units { Spot, centimeter, distance, meter_per_second, meter_per_second_squared, second }

// What the judge has seen. A goat who crosses the line without her jockey is `alone`.
pub type Verdict = running | finished(milliseconds: Int) | alone

pub type Pair {
  pub readonly lane: Lane,
  pub readonly goat: Goat,
  pub readonly jockey: Jockey,
  pub readonly hooves: Gait,
  pub readonly feet: Gait,
  pub readonly rope: Rope,
  pub readonly verdict: Verdict,
  // The rope as it was when she crossed the line, since it can go on sliding afterward.
  pub readonly judged_rope: Rope,
}
  // A rope that's held runs from this fist to this collar.
  claim if @rope.is_held() { @rope.span == distance(@jockey.fist, @goat.collar()) }
  // They keep to their own lane, and he never runs into her.
  claim (@goat.nose.across - middle_of(@lane)).abs() <= leeway
  claim (@jockey.fist.across - middle_of(@lane)).abs() <= leeway
  claim @jockey.fist.along + clearance <= @goat.collar().along
  claim 0 <= @goat.speed <= top_speed
  claim (@verdict == :running) == (@goat.nose.along < finish_line)
  claim if @verdict == :running {
    @judged_rope == @rope
  } else {
    (@verdict is :finished(_)) == @judged_rope.is_held()
  }

// They're at rest, with her nose on the starting line and `tail` behind his fist. He stands
// back far enough to leave 6 centimeters of slack.
pub spec fn is_on_marks(pair: Pair, tail: Int) -> Bool {
  pair.verdict == :running
    and pair.goat.nose.along == 0
    and pair.goat.speed == 0
    and pair.jockey.speed == 0
    and pair.jockey.stride == 0
    and pair.rope.tail == tail
    and pair.rope.stretch() == -6 * centimeter
}

// A pair on their marks, with her nose on the line and a little slack in the rope.
pub fn Pair.new(lane: Lane, tail: Tail = whole_tail) -> Pair {
  claim result.lane == lane and is_on_marks(result, tail)

  goat = Goat { nose: Spot { along: 0, across: middle_of(lane) } }
  span = whole_rope - tail - 6 * centimeter
  jockey = Jockey { fist: Spot { ..goat.nose, along: -nose_to_collar - span } }
  hooves = Gait.standing(goat.nose, styles.of_goat(goat))
  feet = Gait.standing(jockey.fist, styles.of_jockey(jockey))
  rope = Rope(distance(jockey.fist, goat.collar()), tail: tail)
  Pair { lane, goat, jockey, hooves, feet, rope, verdict: :running, judged_rope: rope }
}

// Whether they can still finish.
pub fn Pair.is_racing(self) -> Bool {
  claim result == (@goat.nose.along < finish_line and @rope.tail > 0)

  @verdict == :running and @rope.is_held()
}

// In the tick that starts at `tick`, she doesn't go backward, and any new time is when she crossed.
pub spec fn runs_on(before: Pair, after: Pair, tick: Int) -> Bool {
  opaque

  (from, to) = (before.goat.nose.along, after.goat.nose.along)
  from <= to
    and if before.verdict != :running {
      after.verdict == before.verdict
    } else if after.verdict is :finished(time) {
      time == 10 * tick + 10 * (finish_line - from) / (to - from)
    }
}

// The pair at the end of the tick that starts at `tick`.
pub fn Pair.next(self, lure: Lure, tick: Int, patch: Patch?) -> Pair {
  spec step = result.goat.nose.along - @goat.nose.along
  spec crosses = @goat.nose.along < finish_line <= result.goat.nose.along

  // A finish counts only if he holds the rope as she crosses, and a verdict is never changed.
  claim if crosses { (result.verdict is :finished(_)) == result.rope.is_held() }
  claim if not crosses { result.verdict == @verdict }
  claim result.lane == @lane and result.rope.tail <= @rope.tail
  claim if crosses { result.judged_rope == result.rope }
  claim if @goat.nose.along >= finish_line { result.judged_rope == @judged_rope }

  // The time falls within this tick, at the last millisecond when her nose wasn't past the line.
  claim if crosses and result.verdict is :finished(time) {
    (into_tick, to_go) = (time - 10 * tick, finish_line - @goat.nose.along)
    0 <= into_tick <= 10 and into_tick * step <= 10 * to_go < (into_tick + 1) * step
  }

  claim runs_on(self, result, tick)

  // Neither of them ever runs backward, and she moves sideways only as she runs.
  claim step >= 0 and result.jockey.fist.along >= @jockey.fist.along
  claim step == result.goat.speed
    and 8 * (result.goat.nose.across - @goat.nose.across).abs() <= step

  // Only the rope's pull can take him past his own top speed.
  claim result.jockey.speed <= max(@jockey.speed, solo_speed) + @rope.pull
  claim result.jockey.fist.along == @jockey.fist.along + result.jockey.speed

  // Unless the rope is pulling, she runs as if it weren't there.
  claim if @rope.pull == 0 {
    result.goat
      == @goat.chase(if @verdict == :running { lure } else { Lure {} }, 0, middle_of(@lane))
  }

  claim keeps_grip(@hooves, result.hooves) and keeps_grip(@feet, result.feet)

  // Past the line, she has nothing more to chase.
  chased = if @verdict == :running { lure } else { Lure {} }
  goat = @goat.chase(chased, @load(), middle_of(@lane))
  jockey = @jockey.follow(goat, @rope, patch)
  rope = @rope.drawn_to(distance(jockey.fist, goat.collar()))
  hooves = @hooves.next(goat.nose, goat.speed, styles.of_goat(goat))
  feet = @feet.next(jockey.fist, jockey.speed, styles.of_jockey(jockey))
  verdict = @judge(goat, rope, tick)
  judged_rope = if @verdict == :running { rope } else { @judged_rope }
  Pair { lane: @lane, goat, jockey, hooves, feet, rope, verdict, judged_rope }
}

// She feels the rope's pull, and checks her stride when she feels that she's leaving him.
fn Pair.load(self) -> Int {
  if @rope.pull == 0 { return 0 }
  @rope.pull + max(@goat.speed - @jockey.speed, 0) * 14 / second
}

fn Pair.judge(self, goat: Goat, rope: Rope, tick: Int) -> Verdict {
  if @verdict != :running or goat.nose.along < finish_line { return @verdict }
  if not rope.is_held() { return :alone }

  // A photo finish needs more than whole ticks, so this works out when in the tick she crossed.
  part = 10 * (finish_line - @goat.nose.along) / (goat.nose.along - @goat.nose.along)
  :finished(10 * tick + part)
}

// The lure reaches him only through her. If two lures take her to the same spot, then neither he
// nor the rope can tell them apart.
pub proof fn reached_only_through_the_goat(
  pair: Pair,
  lure: Lure,
  other_lure: Lure,
  tick: Int,
  patch: Patch?,
) {
  claim if pair.next(lure, tick, patch) returns one
      and pair.next(other_lure, tick, patch) returns other {
    if one.goat.nose == other.goat.nose {
      one.jockey == other.jockey and one.rope == other.rope and identical(one.feet, other.feet)
    }
  }
}

// Goats don't mind soft ground, and a jockey minds it only while his fist is over it.
pub proof fn only_a_jockey_on_it_feels_the_patch(pair: Pair, lure: Lure, tick: Int, patch: Patch) {
  claim if pair.next(lure, tick, patch) returns wet and pair.next(lure, tick, none) returns dry {
    wet.goat == dry.goat
      and dry.jockey.speed - 2 * meter_per_second_squared <= wet.jockey.speed <= dry.jockey.speed
      and (is_soft(patch, pair.jockey.fist) or wet.jockey == dry.jockey)
  }
}

// Wherever the lure is, the rope neither hauls on her neck nor stops her short, and he stays off
// her heels. The limits are written out, so that they don't follow a change to the constants.
pub proof fn goat_is_unharmed(pair: Pair, lure: Lure, tick: Int, patch: Patch?) {
  claim pair.rope.pull <= 3 * meter_per_second_squared
  claim pair.goat.collar().along - pair.jockey.fist.along >= 130 * centimeter

  // She may stop dead only from a crawl.
  claim if pair.goat.speed >= meter_per_second * 15 / 100
      and pair.next(lure, tick, patch) returns later {
    pair.goat.speed - later.goat.speed <= 5 * meter_per_second_squared
  }
}

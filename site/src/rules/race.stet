// All four pairs at one tick of the race.
import ./course { Lane, lane_count }
import ./gait { keeps_grip }
import ./goat { Lure, top_speed }
import ./pair { Pair, is_on_marks, runs_on }
import ./tactics { Tactic }
import ./terms { Terms }
import ./units { centimeter, second }

// The stewards won't wait any longer than this.
pub const time_limit = 45 * second

// A time in milliseconds. No race could give one outside these.
pub type FinishTime = Int where 10_000 <= it <= 45_000

// The cameras stay on the player for this long once their race is decided.
pub const run_out = 3 * second

pub const player_lane = 0

pub type Race {
  pub readonly terms: Terms,
  pub readonly tick: Int,
  pub readonly pairs: List<Pair>,
  // Where the player's pointer was during the latest tick.
  pub readonly pointer: Lure,
  // The tick at which the coverage ends.
  last_tick: Int,
}
  claim @pairs.size == lane_count and every lane in 0..lane_count { @pairs[lane].lane == lane }
  claim @tick >= 0
  // Nobody has more rope than he started with, now or at the line.
  claim every lane in 0..lane_count {
    @pairs[lane].rope.tail <= @pairs[lane].judged_rope.tail <= @terms.tails[lane]
  }
  // Nobody has a time that the clock hasn't reached.
  claim every pair in @pairs {
    if pair.verdict is :finished(time) { 0 <= time <= 10 * @tick }
  }
  // No goat is quick enough to finish in under ten seconds.
  claim every pair in @pairs {
    pair.goat.nose.along <= top_speed * @tick
      and if pair.verdict is :finished(time) { time >= 10_000 }
  }
  // Only the stewards can end a race that the player could still finish, and not before 45 seconds.
  claim if @pairs[player_lane].is_racing() { @last_tick == 45 * second }

pub fn Race.new(terms: Terms, pointer: Lure) -> Race {
  claim result.tick == 0 and result.terms == terms
  claim every lane in 0..lane_count { is_on_marks(result.pairs[lane], terms.tails[lane]) }

  pairs = List.filled_by(lane_count, lane => Pair(lane, tail: terms.tails[lane]))
  Race { terms, tick: 0, pairs, pointer, last_tick: time_limit }
}

pub fn Race.player(self) -> read Pair { @pairs[player_lane] }

pub fn Race.is_over(self) -> Bool { @tick >= @last_tick }

// Whether the stewards have stopped a race that the player was still running.
pub fn Race.is_out_of_time(self) -> Bool {
  claim result == (@player().is_racing() and @tick >= 45 * second)

  @is_over() and @player().is_racing()
}

pub fn Race.is_decided(self) -> Bool { not @player().is_racing() or @is_out_of_time() }

// The race one tick later. The rival in lane 1 has the first tactic, and so on.
pub fn Race.next(self, pointer: Lure, tactics: [Tactic]) -> Race {
  claim result.tick == @tick + 1 and result.pointer == pointer and result.terms == @terms
  claim identical(result.player(), @player().next(pointer, @tick, @terms.patch))
  claim runs_on(@player(), result.player(), @tick)

  // A rival's tactic chooses only the lure. The rest is done by the same rules as the player's.
  claim every lane in 1..lane_count {
    rival = @pairs[lane]
    lure = tactics[lane - 1].lure(rival, @player(), @terms.patch)
    identical(result.pairs[lane], rival.next(lure, @tick, @terms.patch))
  }

  // Nobody gets rope back, or is given a finish without the rope.
  claim every lane in 0..lane_count {
    (before, after) = (@pairs[lane], result.pairs[lane])
    after.rope.tail <= before.rope.tail
      and if after.verdict is :finished(_) {
        after.verdict == before.verdict or after.rope.tail > 0
      }
  }

  // A verdict stands, and a new finish is timed within this tick.
  claim every lane in 0..lane_count {
    (before, after) = (@pairs[lane].verdict, result.pairs[lane].verdict)
    if before != :running {
      after == before
    } else if after is :finished(time) {
      10 * @tick <= time <= 10 * result.tick
    }
  }

  claim every lane in 0..lane_count {
    keeps_grip(@pairs[lane].feet, result.pairs[lane].feet)
      and keeps_grip(@pairs[lane].hooves, result.pairs[lane].hooves)
  }

  pairs = List.filled_by(lane_count, lane => {
    pair = @pairs[lane]
    pair.next(@lure_for(pair, pointer, tactics), @tick, @terms.patch)
  })

  is_decided = @player().is_racing() and not pairs[player_lane].is_racing()
  last_tick = if is_decided { @tick + 1 + run_out } else { @last_tick }
  Race { terms: @terms, tick: @tick + 1, pairs, pointer, last_tick }
}

fn Race.lure_for(self, pair: Pair, pointer: Lure, tactics: [Tactic]) -> Lure {
  if pair.lane == player_lane { return pointer }
  tactics[pair.lane - 1].lure(pair, @player(), @terms.patch)
}

// Every verdict stands, and the player can't finish once the coverage has ended.
pub spec fn keeps_result(seen: Race, later: Race) -> Bool {
  later.terms == seen.terms and every lane in 0..lane_count {
    (was, now) = (seen.pairs[lane].verdict, later.pairs[lane].verdict)
    if was != :running {
      now == was
    } else if lane == player_lane and seen.is_over() {
      now is not :finished(_)
    }
  }
}

pub spec fn is_in_time(pair: Pair) -> Bool {
  if pair.verdict is :finished(time) { time <= 45_000 }
}

// Rivals may still be running when the coverage ends, and this lets them finish.
pub fn Race.played_out(self, tactics: [Tactic]) -> Race {
  claim keeps_result(self, result)
  claim every lane in 0..lane_count {
    if is_in_time(@pairs[lane]) { is_in_time(result.pairs[lane]) }
  }

  var race = copy self
  while race.tick < time_limit and race.pairs.any(pair => pair.is_racing()) {
    invariant keeps_result(self, race) and race.tick >= @tick
    invariant race.player().rope.tail <= @player().rope.tail

    race = race.next(race.pointer, tactics)
  }

  race
}

// No goat ever comes within 120 centimeters of another, or of another's jockey.
pub proof fn goats_never_collide(race: Race, one: Lane, other: Lane) {
  require one != other
  claim (race.pairs[one].goat.nose.across - race.pairs[other].goat.nose.across).abs()
    >= 120 * centimeter
  claim (race.pairs[one].goat.nose.across - race.pairs[other].jockey.fist.across).abs()
    >= 120 * centimeter
}

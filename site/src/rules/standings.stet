// Who is where in the race, and who is placed at the end of it.
import ./course { Lane, lane_count }
import ./goat { Lure }
import ./pair { Pair }
import ./race { Race }
import ./tactics { Tactic }

// Those who have finished come first, then those who still can, and then the rest.
pub fn running_order(race: Race) -> List<Lane> {
  claim result.size == lane_count and every lane: Lane { result.has(lane) }
  claim every i in 1..result.size {
    may_precede(race.pairs[result[i - 1]], race.pairs[result[i]])
  }

  race.pairs.map(pair => (rank(pair), pair.lane)).sorted().map(ranked => ranked.1)
}

spec fn may_precede(one: Pair, other: Pair) -> Bool {
  if other.verdict is :finished(theirs) { return one.verdict is :finished(time) and time <= theirs }
  if one.verdict is :finished(_) { return true }
  if one.is_racing() != other.is_racing() { return one.is_racing() }
  one.goat.nose.along >= other.goat.nose.along
}

fn rank(pair: Pair) -> (Int, Int) {
  if pair.verdict is :finished(time) { return (0, time) }
  (if pair.is_racing() { 1 } else { 2 }, -pair.goat.nose.along)
}

pub fn time_of(pair: Pair) -> Int? {
  if pair.verdict is :finished(time) { time } else { none }
}

// Pairs who finish in the same millisecond share a place.
pub fn place(race: Race, lane: Lane) -> Int? {
  claim (result is not none) == (race.pairs[lane].verdict is :finished(_))
  claim if race.pairs[lane].verdict is :finished(time) {
    (result == 1) == every other in race.pairs {
      if other.verdict is :finished(theirs) { time <= theirs }
    }
  }

  // Each pair who were quicker cost one place, so a dead heat for second is followed by fourth.
  claim if race.pairs[lane].verdict is :finished(time) {
    result
      == 1
        + beats(race, 0, time)
        + beats(race, 1, time)
        + beats(race, 2, time)
        + beats(race, 3, time)
  }

  time = try time_of(race.pairs[lane])
  1 + race.pairs.count(other => other.verdict is :finished(theirs) and theirs < time)
}

spec fn beats(race: Race, lane: Lane, time: Int) -> Int {
  if race.pairs[lane].verdict is :finished(theirs) and theirs < time { 1 } else { 0 }
}

// Nobody is placed behind a slower pair, or apart from one with the same time.
pub proof fn places_follow_times(race: Race, one: Lane, other: Lane) {
  claim if race.pairs[one].verdict is :finished(time)
      and race.pairs[other].verdict is :finished(theirs) {
    place(race, one) is some(ours)
      and place(race, other) is some(their_place)
      and (ours < their_place) == (time < theirs)
      and 1 <= ours <= lane_count
  }
}

// A place is announced as they cross the line, so no later finish may take it away.
pub proof fn place_is_final(race: Race, lane: Lane, pointer: Lure, tactics: [Tactic]) {
  claim if place(race, lane) is some(announced) and race.next(pointer, tactics) returns later {
    place(later, lane) == announced
  }
}

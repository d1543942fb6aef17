// Who is where in the race, and who is placed at the end of it.
import ./course { Lane }
import ./pair { Pair }
import ./race { Race }

// Those who have finished come first, then those who still can, and then the rest.
pub fn running_order(race: Race) -> List<Lane> {
  race.pairs.map(pair => (rank(pair), pair.lane)).sorted().map(ranked => ranked.1)
}

fn rank(pair: Pair) -> (Int, Int) {
  if pair.verdict is :finished(time) { return (0, time) }
  (if pair.is_racing() { 1 } else { 2 }, -pair.goat.nose.along)
}

pub fn time_of(pair: Pair) -> Int? {
  if pair.verdict is :finished(time) { time } else { none }
}

// Pairs who finish in the same millisecond share a place.
pub fn place(race: Race, lane: Lane) -> Int? {
  claim (result is not none) == (race.pairs[lane].verdict is :finished(_))
  claim if race.pairs[lane].verdict is :finished(time) {
    (result == 1) == every other in race.pairs {
      if other.verdict is :finished(theirs) { time <= theirs }
    }
  }

  time = try time_of(race.pairs[lane])
  1 + race.pairs.count(other => other.verdict is :finished(theirs) and theirs < time)
}

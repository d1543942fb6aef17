// What a championship's results earn, and who stands where.
import ./championship { Championship, Ending }
import ./course { Lane, lane_count }

table for_place(place: Int) -> Int {
  1    => 5
  2    => 3
  3    => 2
  else => 1
}

// Pairs who share a place each get its points.
pub fn earned(endings: [Ending; lane_count], lane: Lane) -> Int {
  claim result == due(endings, lane)

  time = endings[lane].time else return 0
  for_place(1 + endings.count(other => other.time is some(theirs) and theirs < time))
}

// The points are written out, so that they don't follow a change to the table.
spec fn due(endings: [Ending; lane_count], lane: Lane) -> Int {
  if endings[lane].time is none { return 0 }
  quicker = lead(endings[0], endings[lane])
    + lead(endings[1], endings[lane])
    + lead(endings[2], endings[lane])
    + lead(endings[3], endings[lane])
  if quicker == 0 { 5 } else if quicker == 1 { 3 } else if quicker == 2 { 2 } else { 1 }
}

// The better place beats the worse, and a finish beats none.
spec fn beats(one: Ending, other: Ending) -> Bool {
  one.time is some(time) and if other.time is some(theirs) { time < theirs }
}

spec fn lead(one: Ending, other: Ending) -> Int {
  if beats(one, other) { 1 } else { 0 }
}

pub fn total(championship: Championship, lane: Lane) -> Int {
  claim result == championship.results.sum(endings => due(endings, lane))

  championship.results.sum(endings => earned(endings, lane))
}

// Level totals share a position until the Final, which then settles them if it can.
fn is_ahead(championship: Championship, one: Lane, other: Lane) -> Bool {
  claim result
    == if total(championship, one) != total(championship, other) {
      total(championship, one) > total(championship, other)
    } else {
      championship.results.size == 3
        and beats(championship.results[2][one], championship.results[2][other])
    }

  (ours, theirs) = (total(championship, one), total(championship, other))
  if ours != theirs or not championship.is_over() { return ours > theirs }
  final = championship.results[2]
  earned(final, one) > earned(final, other)
}

const lanes: [Lane; lane_count] = [0, 1, 2, 3]

pub fn position(championship: Championship, lane: Lane) -> Int {
  claim (result == 1) == every other: Lane { not is_ahead(championship, other, lane) }

  1 + lanes.count(other => is_ahead(championship, other, lane))
}

pub fn order(championship: Championship) -> List<Lane> {
  lanes.sorted_by(lane => position(championship, lane))
}

pub fn is_champion(championship: Championship, lane: Lane) -> Bool {
  championship.is_over() and position(championship, lane) == 1
}

// One pair stands above another exactly when it's ahead of it.
pub proof fn positions_follow_points(championship: Championship, one: Lane, other: Lane) {
  claim (position(championship, one) < position(championship, other))
    == is_ahead(championship, one, other)
}

// Nobody earns less than a pair whom they beat, or anything for a race that they didn't finish.
pub proof fn a_better_ending_earns_more(endings: [Ending; lane_count], one: Lane, other: Lane) {
  claim (earned(endings, one) > earned(endings, other)) == beats(endings[one], endings[other])
  claim (earned(endings, one) == 0) == (endings[one].time is none)
}

// The title is never given early, never withheld, and never given to a pair who were outscored.
pub proof fn the_title_goes_to_the_best(championship: Championship) {
  claim (championship.results.size == 3) == any lane: Lane { is_champion(championship, lane) }
  claim every lane: Lane {
    if is_champion(championship, lane) {
      every other: Lane { total(championship, other) <= total(championship, lane) }
    }
  }
}

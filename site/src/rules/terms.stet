// All that's settled before a race is run. The same terms and the same pointer give the same race.
import ./course { lane_count }
import ./rope { Tail, whole_tail }
import ./soft_ground { Patch }

pub table Round | title: Str {
  opener        | "The Opener"
  wet           | "The Wet"
  final         | "The Final"
}

pub data Terms {
  // Which of the championship's races this is. A single race has none.
  round: Round? = none,
  // The seed of the rivals' tactics.
  form: Int = 0,
  // What each lane's jockey starts with behind his fist.
  tails: [Tail; lane_count] = [whole_tail; lane_count],
  patch: Patch? = none,
}

// The Easter Championship: its draw, and the results that have counted. The ropes for the next race
// and the points are always worked out from those, so they can't disagree with them.
import json { Json }
import random
import ./course { Lane, lane_count }
import ./pair { Pair }
import ./race { FinishTime, Race }
import ./rope { Tail, shortest_tail, whole_tail }
import ./soft_ground { FirstYard, Patch }
import ./standings { time_of }
import ./terms { Round, Terms }
import ./units { inch }

// How a pair's race ended: their time if they finished, and the rope that they had at the line, or
// when time ran out.
pub data Ending { time: FinishTime?, tail: Int }
pub Ending is Json

pub type Championship {
  pub readonly seed: u32,
  pub readonly wet_patch: FirstYard,
  pub readonly final_patch: FirstYard,
  // Each lane's ending, in each race that has counted.
  pub readonly results: List<[Ending; lane_count]>,
}
  claim @results.size <= 3
  // Nobody ends a race with more rope than he carried into it, or finishes with none.
  claim every race in 0..@results.size {
    every lane in 0..lane_count {
      ending = @results[race][lane]
      carried = if race == 0 { 36 * inch } else { max(@results[race - 1][lane].tail, 12 * inch) }
      0 <= ending.tail <= min(carried, 36 * inch) and (ending.time is none or ending.tail > 0)
    }
  }

pub Championship is Json

pub fn Championship.new(seed: u32) -> Championship {
  claim result.results.is_empty()

  var rng = random.new(seed)
  (wet_patch, final_patch) = (rng.between(120, 180), rng.between(120, 180))
  Championship { seed, wet_patch, final_patch, results: [] }
}

pub fn Championship.is_over(self) -> Bool { @results.size == Round.all.size }

// No two races have the same form, even in different championships, unless those have one seed.
fn Championship.form_for(self, round: Round) -> Int { Round.all.size * Int(@seed) + Int(round) }

// Whether a race on these terms is one of this championship's three.
pub fn Championship.includes(self, terms: Terms) -> Bool {
  terms.round is some(round) and terms.form == @form_for(round)
}

pub fn Championship.next_terms(self) -> Terms? {
  claim (result is none) == (@results.size == 3)
  claim if result is some(terms) {
    terms.round == Round.all[@results.size] and (terms.patch is none) == @results.is_empty()
  }

  // Each pair starts with 36 inches, and then with exactly what it had left, made up to 12.
  claim if result is some(terms) {
    every lane in 0..lane_count {
      terms.tails[lane]
        == if @results.last() is some(endings) {
          max(endings[lane].tail, 12 * inch)
        } else {
          36 * inch
        }
    }
  }

  round = try Round.all.get(@results.size)
  patch: Patch? = match round {
    :opener => none
    :wet => Patch { first_yard: @wet_patch }
    :final => Patch { first_yard: @final_patch }
  }

  tails = [@tail_for(0), @tail_for(1), @tail_for(2), @tail_for(3)]
  Terms { round, form: @form_for(round), tails, patch }
}

fn Championship.tail_for(self, lane: Lane) -> Tail {
  endings = @results.last() else return whole_tail
  max(endings[lane].tail, shortest_tail)
}

// Whether `now` is `was` with one more result, which gives each pair just what the judge did.
pub spec fn adds(was: Championship, race: Race, now: Championship) -> Bool {
  counted = was.results.size
  (now.seed, now.wet_patch, now.final_patch) == (was.seed, was.wet_patch, was.final_patch)
    and now.results.size == counted + 1
    and now.results[..counted] == was.results
    and every lane in 0..lane_count {
      (ending, pair) = (now.results[counted][lane], race.pairs[lane])
      ending.tail == pair.judged_rope.tail
        and if pair.verdict is :finished(time) { ending.time == time } else { ending.time is none }
    }
}

// Counts a race that has been played out, if it's the one that comes next.
pub fn Championship.count(edit self, race: Race) -> Bool {
  claim result == (old @next_terms() == race.terms)
  claim if result { adds(old self, race, self) } else { identical(self, old self) }

  if @next_terms() != race.terms { return false }
  pairs = race.pairs
  @results.push([
    ending_of(pairs[0]),
    ending_of(pairs[1]),
    ending_of(pairs[2]),
    ending_of(pairs[3]),
  ])
  true
}

fn ending_of(pair: Pair) -> Ending { Ending { time: time_of(pair), tail: pair.judged_rope.tail } }

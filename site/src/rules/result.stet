// The official result of a race that has been played out.
import fields
import ./course { Lane }
import ./figures { finish_time, inches_left, ordinal }
import ./race { Race, player_lane }
import ./roster
import ./standings { place, running_order, time_of }

pub data Line { lane: Lane, place: Text, goat: Text, time: Text, rope: Text }
pub Line is fields.Fields

pub fn lines(race: Race) -> List<Line> { running_order(race).map(lane => line(race, lane)) }

fn line(race: Race, lane: Lane) -> Line {
  // Nobody is listed as having finished with no rope.
  claim if race.pairs[lane].verdict is :finished(_) { result.rope != "0 in" }

  pair = race.pairs[lane]
  excuse = if pair.rope.is_held() { "Out of time" } else { "Loose" }
  Line {
    lane,
    place: place(race, lane).map(number => "{number}") else "–",
    goat: roster.in_lane(lane).goat,
    time: time_of(pair).map(finish_time) else excuse,
    rope: "{inches_left(pair.judged_rope)} in",
  }
}

pub fn headline(race: Race) -> Text {
  // Within a championship, only the title makes anyone champions.
  claim if race.terms.round is not none { result != "Champions!" }

  if place(race, player_lane) is some(number) {
    return if number == 1 and race.terms.round is none {
      "Champions!"
    } else {
      "{ordinal(number)} place"
    }
  }

  if race.player().rope.is_held() { "Out of time" } else { "Loose goat!" }
}

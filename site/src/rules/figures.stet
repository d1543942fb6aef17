// The race's numbers, in the units that the broadcast gives them in.
import ./best_run { BestRun }
import ./course { finish_line }
import ./pair { Pair }
import ./race { Race, time_limit }
import ./rope { Rope }
import ./units { inch, second, yard }

// This rounds up, so it never says that there's none left while he's still holding on.
pub fn inches_left(rope: Rope) -> Int {
  claim (result == 0) == not rope.is_held()
  claim (result - 1) * inch < rope.tail <= result * inch

  in_inches(rope.tail)
}

pub fn in_inches(tail: Int) -> Int { tail.ceil_div(inch) }

pub fn yards_to_go(pair: Pair) -> Int { max(finish_line - pair.goat.nose.along, 0).ceil_div(yard) }

// Her last 40 yards to the soft ground are counted down.
pub fn yards_to_patch(race: Race) -> Int? {
  spec nose = race.player().goat.nose.along
  claim (result is not none)
    == (race.terms.patch is some(wet)
      and (wet.first_yard - 40) * yard <= nose < wet.first_yard * yard)
  claim if result is some(left) and race.terms.patch is some(wet) {
    (left - 1) * yard < wet.first_yard * yard - nose <= left * yard
  }

  to_go = (try race.terms.patch).start() - race.player().goat.nose.along
  if 0 < to_go <= 40 * yard { to_go.ceil_div(yard) } else { none }
}

pub fn mph(speed: Int) -> Text { (F64(speed * second * 3600) / F64(1760 * yard)).to_fixed(1) }

pub fn clock(tick: Int) -> Text { "{tick / second}.{(tick % second).zero_pad(2)}" }

pub fn finish_time(milliseconds: Int) -> Text {
  "{milliseconds / 1000}.{(milliseconds % 1000).zero_pad(3)}"
}

pub fn best_label(best: BestRun) -> Text { "Best {finish_time(best.milliseconds)}" }

// How far her nose is ahead of the record line, to the nearest tenth of a yard.
pub fn tenths_up(race: Race, best: BestRun) -> Int? {
  claim (result is not none) == (not race.is_decided() and 10 * race.tick < best.milliseconds)
  claim if result is some(shown) and best.line_at(race.tick) is some(line) {
    (10 * (race.player().goat.nose.along - line) - shown * yard).abs() <= yard / 2
  }

  if race.is_decided() { return none }
  gap = race.player().goat.nose.along - (try best.line_at(race.tick))
  tenths = (10 * gap.abs() + yard / 2) / yard
  if gap < 0 { -tenths } else { tenths }
}

// The gap comes in two parts, so that its figure can be shown larger.
pub fn against_best(tenths: Int) -> (Text, Text) {
  if tenths == 0 { return ("Level", "with your best") }
  way = if tenths > 0 { "up" } else { "down" }
  ("{tenths.abs() / 10}.{tenths.abs() % 10} yd {way}", "on your best")
}

// The clock stops when the player finishes.
pub fn race_clock(race: Race) -> Text {
  if race.player().verdict is :finished(time) { finish_time(time) } else { clock(race.tick) }
}

// How long the stewards will still wait, once that's ten seconds or less. This rounds up too.
pub fn seconds_left(race: Race) -> Int? {
  claim (result is not none)
    == (race.player().is_racing() and 35 * second <= race.tick < 45 * second)
  claim if result is some(left) {
    (left - 1) * second < 45 * second - race.tick <= left * second
  }

  left = (time_limit - race.tick).ceil_div(second)
  if race.is_decided() or left > 10 { none } else { left }
}

// What the running order says of a pair. A gap is to the first of those still in the race, or to
// the line once anyone has finished.
pub fn standing(race: Race, pair: Pair) -> Text {
  if pair.verdict is :finished(time) { return finish_time(time) }
  if not pair.is_racing() { return "Loose" }
  contenders = race.pairs.filter(other => other.is_racing() or other.verdict is :finished(_))
  front = contenders.map(other => other.goat.nose.along).max() else panic("this pair is racing")
  gap = min(front, finish_line) - pair.goat.nose.along
  if gap > 0 {
    "+{(F64(gap) / F64(yard)).to_fixed(1)} yd"
  } else if front > 0 {
    "Leads"
  } else {
    "Ready"
  }
}

pub table ordinal(place: Int) -> Str {
  1    => "First"
  2    => "Second"
  3    => "Third"
  else => "Fourth"
}

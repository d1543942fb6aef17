import ./championship { Championship }
import ./course { Lane }
import ./figures { inches_left }
import ./tape_helpers { record_easing, record_on }
import ./points
import ./race { Race }
import ./result
import ./tape { Tape }
import ./units { centimeter, inch, meter_per_second_squared }

// Plays a whole championship, and returns it with the outcome of its Final.
fn play(seed: Int, record: fn(Terms) -> Tape) -> (Championship, Race) {
  var championship = Championship(u32(seed))
  loop {
    race = record(championship.next_terms() else panic("it's over")).outcome()
    expect championship.count(race)
    if championship.is_over() { return (championship, race) }
  }
}

test "in 200 Finals the rivals run hard, often finish short of rope, and sometimes lose it" {
  set_time_limit(3m)
  var quickest_times = 0, close_shaves = 0, losses = 0
  for seed in 0..200 {
    (championship, final) = play(seed, terms => record_easing(terms))
    finishers = final.pairs[1..].filter(rival => rival.verdict is :finished(_))
    quickest_times += championship.results[2][1..].filter_map(ending => ending.time).min()
      else 45_000
    if finishers.any(rival => inches_left(rival.judged_rope) < 12) { close_shaves += 1 }
    if finishers.size < 3 { losses += 1 }
    for line in result.lines(final) {
      if final.pairs[line.lane].verdict is :finished(_) { continue }
      expect line.time == "Loose" and points.earned(championship.results[2], line.lane) == 0
    }
  }

  expect 18_800 <= quickest_times / 200 <= 19_400 and close_shaves >= 60 and 10 <= losses <= 50
}

fn record_at_nine_tenths(terms: Terms) -> Tape {
  record_on(terms, race => lead_for(90, race.player().jockey, terms.patch) / centimeter)
}

test "a player who keeps the strain at 90% wins at least 180 of 200 titles" {
  set_time_limit(3m)
  opener = record_at_nine_tenths(Terms {})
  expect opener.frames[200..1700].all(race => 85 <= 100 * race.player().rope.pull / grip <= 95)
  won = List
    .filled_by(200, seed => play(seed, terms => record_at_nine_tenths(terms)).0)
    .count(championship => points.is_champion(championship, 0))
  expect won >= 180
}

test "a rival who loses the rope eases to a stop, and so does his goat" (form: u16) {
  lane: Lane = each(1..4)
  terms = Terms { round: :final, form, tails: [12 * inch; 4] }
  pairs = record_on(terms, _ => 0).frames.map(race => race.pairs[lane])
  for tick in 1..pairs.size {
    (before, after) = (pairs[tick - 1], pairs[tick])
    if before.rope.is_held() { continue }
    expect after.goat.speed <= before.goat.speed
    expect before.jockey.speed - after.jockey.speed <= 12 * meter_per_second_squared
    if after.rope.loose_for == 6 * second {
      expect after.goat.speed == 0 and after.jockey.speed == 0
    }
  }
}

test "only in the Final does a rival gamble" (form: u16) {
  expect draw(Terms { round: :opener, form }) == draw(Terms { form })
  expect draw(Terms { round: :wet, form }).all(tactic => tactic.gamble is none)
  expect draw(Terms { round: :final, form })
    .all(tactic => tactic.gamble is some(strain) and strain > 100)
}

import ./figures { inches_left }
import ./tape_helpers { ending, in_small_steps, record_on }
import ./tape { Tape }

// Runs the next race, and counts it.
fn Championship.run(edit self, lead: fn(Int) -> Int) -> Tape {
  tape = record_on(@next_terms() else panic("it's over"), race => lead(race.tick))
  expect @count(tape.outcome())
  tape
}

fn starting_tail(tape: Tape) -> Int { tape.frames[0].player().rope.tail }

test "a lead of 240 leaves 27, 17 and 7 inches, wherever the patches lie" (seed: u32) {
  var championship = Championship(seed)
  expect ending(championship.run(_ => 240)) == (:finished(24_879), 27)
  wet = championship.run(_ => 240)
  expect (F64(starting_tail(wet)) / F64(inch)).to_fixed(2) == "26.14"
  expect ending(wet) is (:finished(_), 17)
  expect ending(championship.run(_ => 240)) is (:finished(_), 7)
  expect championship.next_terms() is none
}

test "the stewards make a short rope up to 12 inches, and a lost one too" {
  var championship = Championship(1)
  expect ending(championship.run(_ => 340)) == (:finished(19_078), 7)
  wet = championship.run(_ => 340)
  expect starting_tail(wet) == 12 * inch and not wet.frames[199].player().rope.is_held()
  expect championship.results[1][0] == Ending { time: none, tail: 0 }
  expect starting_tail(championship.run(_ => 340)) == 12 * inch
}

test "rope that slides after the line is carried into the next race" {
  var championship = Championship(1)
  opener = championship.run(tick => in_small_steps(tick) + (if tick >= 1900 { 140 } else { 0 }))
  expect ending(opener) == (:finished(19_206), 33)
  wet = championship.run(_ => 0)
  expect inches_left(wet.frames[0].player().rope) == 33
  expect starting_tail(wet) > opener.latest().player().rope.tail + inch
}

test "a pair who run out of time carry the rope that they had then" {
  var championship = Championship(1)
  opener = championship.run(tick => if tick < 4400 { 50 } else { 350 })
  expect opener.latest().is_out_of_time() and opener.latest().player().rope.is_sliding()
  expect starting_tail(championship.run(_ => 0)) == opener.frames[4500].player().rope.tail
}

test "every whole yard from 120 to 180 is drawn, and afresh for each race" {
  draws = List.filled_by(1000, seed => Championship(u32(seed)))
  expect Set.of(draws.map(drawn => drawn.wet_patch)).size == 61
  expect Set.of(draws.map(drawn => drawn.final_patch)).size == 61
  expect draws.count(drawn => drawn.wet_patch == drawn.final_patch) < 40
}

test "only the race that comes next is counted" {
  var championship = Championship(1), other = Championship(2)
  opener = championship.run(_ => 240).outcome()
  before = championship
  expect not championship.count(opener) and not other.count(opener)
  expect not championship.count(record_on(Terms {}, _ => 240).outcome())
  expect championship == before and other == Championship(2)
}

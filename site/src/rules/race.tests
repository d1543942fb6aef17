import ./tape_helpers { Outing, record_on, record_outing, smoothly }
import ./standings { place, running_order, time_of }
import ./result

fn run(seed: Int, lead: fn(Int) -> Int) -> Race {
  record_on(Terms { form: seed }, race => lead(race.tick)).latest()
}

test "a smooth and brave race wins, but not by much" {
  race = run(each(0..6), smoothly)
  expect place(race, 0) == 1 and race.tick == 1851 + 300
  runner_up = running_order(race)[1]
  expect place(race, runner_up) == 2 and (time_of(race.pairs[runner_up]) else 0) < 19_500
}

test "a timid race comes last" {
  race = run(each(0..6), tick => min(smoothly(tick), 260))
  expect place(race, 0) == 4 and running_order(race)[3] == 0
}

test "a dropped rope ends the coverage, and is unplaced though the goat is first to the line" {
  race = run(1, _ => 550)
  expect race.tick < 6 * second and running_order(race)[3] == 0
  expect race.pairs[1..].all(rival => rival.goat.nose.along < race.player().goat.nose.along)
  final = race.played_out(tactics.draw(Terms { form: 1 }))
  expect final.player().verdict == :alone
  expect running_order(final).map(lane => place(final, lane) else 0) == [1, 2, 3, 0]
}

test "the stewards give up on a goat who never starts" {
  race = run(1, _ => 0)
  expect race.tick == 45 * second and place(race, 0) is none
}

// The coverage can run on past 45 seconds after a late finish, so no rival may be left by then.
test "however slowly the player goes, the rivals are done within 30 seconds" (seed: u16, lead: u8) {
  race = run(seed, _ => lead).played_out(tactics.draw(Terms { form: seed }))
  expect race.pairs[1..].all(rival => not rival.is_racing() and (time_of(rival) else 0) < 30_000)
}

test "the rivals are done within 30 seconds on soft ground, and in the Final" (outing: Outing) {
  race = record_outing(outing).outcome()
  expect race.pairs[1..].all(rival => not rival.is_racing() and (time_of(rival) else 0) < 30_000)
}

test "a slow starter gets back to the rivals" {
  race = run(each(0..6), tick => if tick < 300 { 80 } else { smoothly(tick - 300) })
  winner = race.pairs[running_order(race)[0]]
  expect (time_of(race.player()) else 99_000) < (time_of(winner) else 0) + 500
}

// A race in which every pair runs alike, but each is timed from its own number of ticks earlier.
pub fn with_handicaps(handicaps: [Int], terms: Terms = Terms {}) -> Race {
  pairs = List.filled_by(lane_count, lane => {
    var pair = Pair(lane, tail: terms.tails[lane])
    for tick in 0..1851 {
      pair = pair.next(Lure { lead: smoothly(tick) * centimeter }, tick + handicaps[lane], none)
    }

    pair
  })

  Race { terms, tick: 1900, pairs, pointer: Lure {}, last_tick: 2151 }
}

fn placings(handicaps: [Int]) -> Text {
  race = with_handicaps(handicaps)
  lines = result.lines(race).map(line => "{line.place} lane {line.lane}")
  "{result.headline(race)} {lines.join(", ")}"
}

// Dead heats share a place, and the next place is skipped.
test placings {
  [0, 0, 0, 0] => "Champions! 1 lane 0, 1 lane 1, 1 lane 2, 1 lane 3"
  [0, 2, 1, 0] => "Champions! 1 lane 0, 1 lane 3, 3 lane 2, 4 lane 1"
  [1, 2, 1, 0] => "Second place 1 lane 3, 2 lane 0, 2 lane 2, 4 lane 1"
  [2, 1, 0, 2] => "Third place 1 lane 2, 2 lane 1, 3 lane 0, 3 lane 3"
  [3, 2, 1, 0] => "Fourth place 1 lane 3, 2 lane 2, 3 lane 1, 4 lane 0"
}

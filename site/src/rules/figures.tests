import ./best_run { run_on }
import ./tape_helpers { in_small_steps, record, record_on, smoothly }
import ./soft_ground { Patch }
import ./terms { Terms }
import ./units { meter_per_second }

expect mph(9 * meter_per_second) == "20.1"
expect clock(1805) == "18.05" and finish_time(19_007) == "19.007"

test "a loose goat doesn't lead, however far in front she is" {
  race = record(_ => 550).latest()
  shown = race.pairs.map(pair => standing(race, pair))
  expect shown[0] == "Loose" and shown.count(text => text == "Leads") == 1
}

test "a goat who never starts ends up the whole course behind" {
  race = record(_ => 0).latest()
  expect standing(race, race.player()) == "+220.0 yd" and yards_to_go(race.player()) == 220
}

test "the clock stops at the player's time" {
  tape = record(smoothly)
  expect race_clock(tape.frames[1850]) == "18.50" and race_clock(tape.latest()) == "18.506"
}

test "a rope that's lost in the last seconds ends the warning, and isn't out of time" {
  tape = record(tick => if tick < 4200 { 70 } else { 550 })
  expect seconds_left(tape.frames[4300]) == 2 and seconds_left(tape.frames[4499]) is none
  expect tape.latest().tick > 4500 and not tape.frames.any(frame => frame.is_out_of_time())
}

test "the count to the patch begins as her nose reaches 110 yards, and ends at 150" {
  frames =
    record_on(Terms { patch: Patch { first_yard: 150 } }, race => in_small_steps(race.tick)).frames
  near =
    frames.find_where(race => race.player().goat.nose.along >= 110 * yard) else panic("she's there")
  wet = frames.find_where(race => race.player().goat.nose.along >= 150 * yard)
    else panic("she's there")
  expect [near - 1, near, wet - 1, wet].map(tick => yards_to_patch(frames[tick]) else 0)
    == [0, 40, 1, 0]
}

expect against_best(24) == ("2.4 yd up", "on your best")
expect against_best(-9) == ("0.9 yd down", "on your best")
expect against_best(0) == ("Level", "with your best")

test "the gap goes to the nearest tenth either way, so under half of one is level" {
  tape = record(in_small_steps)
  (behind, tenths) = each((45_719, 0), (45_720, 1), (-45_719, 0), (-45_720, -1))
  var run = run_on(tape)
  run[1000] -= behind
  expect tenths_up(tape.frames[1000], BestRun(19_214, run)) == tenths
}

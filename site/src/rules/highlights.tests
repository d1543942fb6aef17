import ./tape_helpers { in_small_steps, record, record_on, smoothly }
import ./soft_ground { Patch }
import ./terms { Terms }
import ./units { yard }

test "a clean race has no look and no snatch" {
  found = find(record(smoothly))
  expect found.map(highlight => highlight.kind) == [:start, :towed, :flight, :finish]
  expect found[0].analysis.contains("2.7 feet ahead of")
  expect found[2].analysis.starts_with("29.3 mph")
  expect found[3].tick == 1851 and found[3].analysis.contains("36 inches in hand")
}

test "of two snatches, the analyst picks the costlier and counts only its inches" {
  tape = record(tick => if 400 < tick < 430 or 800 < tick < 900 { 550 } else { 80 })
  snatch = find(tape).first_where(highlight => highlight.kind == :snatch) else panic("none found")
  lost = tape.frames[800].player().rope.tail - tape.frames[1000].player().rope.tail
  expect 840 < snatch.tick < 870 and snatch.analysis.contains("Baptiste {lost / inch} inches")
}

test "a look before the finish is counted, from when she has turned her head" {
  found = find(record(tick => if tick < 200 { -100 } else { smoothly(tick - 200) }))
  expect found[0].analysis.contains("3.3 feet behind")
  expect found[1].tick == 50 and found[1].analysis.contains("for 1.51 seconds")
}

test "nothing after a dropped rope is a highlight" {
  tape = record(_ => 550)
  last = find(tape).last() else panic("none found")
  expect last.kind == :drop and tape.frames[last.tick - 1].player().rope.is_held()
}

expect find(record(_ => 0)).map(highlight => highlight.kind) == [:start, :stare, :out_of_time]

test "however a race ends, the analyst's last word is on the tick that decided it" (lead: u8) {
  tape = record(_ => 2 * Int(lead))
  decided = tape.frames.find_where(frame => not frame.player().is_racing()) else 4500
  expect find(tape).last()?.tick == decided
}

test "the patch is a highlight if he reaches it holding the rope" {
  terms = Terms { patch: Patch { first_yard: 150 } }
  tape = record_on(terms, race => in_small_steps(race.tick))
  found = find(tape).first_where(highlight => highlight.kind == :patch) else panic("none found")
  fists = [found.tick - 1, found.tick].map(tick => tape.frames[tick].player().jockey.fist.along)
  expect fists[0] < 150 * yard <= fists[1]
  expect found.analysis.starts_with(
    "Baptiste hits the soft ground with 36 inches, and leaves it with 26."
  )

  // Here he loses the rope just short of it, and then runs on into it.
  loose = record_on(terms, race => if race.tick < 1200 { in_small_steps(race.tick) } else { 550 })
  expect loose.frames.any(is_wading) and not find(loose).any(highlight => highlight.kind == :patch)
}

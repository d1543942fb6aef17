import ./tape_helpers { Jump, record, record_jump, smoothly }

test "the winner's line comes first, with the time and the rope that was left" {
  race = record(smoothly).outcome()
  expect headline(race) == "Champions!"
  expect lines(race)[0]
    == Line { lane: 0, place: "1", goat: "Madam Speaker", time: "18.506", rope: "36 in" }
  times = lines(race).map(line => line.time)
  expect times == times.sorted() and lines(race).map(line => line.place) == ["1", "2", "3", "4"]
}

test "a pair who never arrive have no place" {
  race = record(_ => 0).outcome()
  expect headline(race) == "Out of time"
  expect lines(race)[3]
    == Line { lane: 0, place: "–", goat: "Madam Speaker", time: "Out of time", rope: "36 in" }
}

expect headline(record(tick => min(smoothly(tick), 260)).outcome()) == "Fourth place"

test "a winner whose last inch slides away after the line is listed with that inch" {
  race = record_jump(Jump { tick: 1700, lead: 550 }).outcome()
  expect not race.player().rope.is_held()
  expect lines(race)[0]
    == Line { lane: 0, place: "1", goat: "Madam Speaker", time: "18.449", rope: "1 in" }
}

test "each pair is listed with the rope that the tape shows at the line" (early: u8, lead: u8) {
  tape = record_jump(Jump { tick: 1850 - Int(early), lead: 550 - Int(lead) })
  for listed in lines(tape.outcome()) {
    pairs = tape.frames.map(frame => frame.pairs[listed.lane])
    crossing = pairs.first_where(pair => pair.verdict != :running) else continue
    expect listed.rope == "{inches_left(crossing.rope)} in"
  }
}

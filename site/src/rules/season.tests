import ./championship_helpers { in_order, stored, stored_season }
import ./tape_helpers { Outing, record_on, record_outing }
import ./race { with_handicaps }
import ./result
import ./tape { Tape }

fn with_two_titles(progress: Str) -> Season {
  from_stored(stored_season(progress, titles: 2)) else panic("any text can be read")
}

test "progress that breaks the rules counts as none, and the titles are kept" {
  fair = stored([in_order, in_order])
  broken = each(
    stored([in_order, in_order, in_order, in_order]),
    stored([in_order], wet_patch: 300),
    stored([], wet_patch: 119),
    stored([], final_patch: 181),
    // A rope of 40 inches, one that grew in the Wet, one below nothing, and a finish without one.
    stored([in_order], inches: 40),
    fair.replace("304800}]]", "304801}]]"),
    stored([[0, 1, 2, 3]]).replace(`"tail":0`, `"tail":-1`),
    fair.replace("304800}]]", "0}]]"),
    // Times that no race gives, and a race with three pairs.
    fair.replace("19001", "9999"),
    fair.replace("19004", "45001"),
    fair.replace(`{"time":19001,"tail":304800},`, ""),
    `"halfway"`,
  )
  expect with_two_titles(fair).next_terms()?.round == :final
  expect with_two_titles(broken) == Season { titles: 2 }
}

test "a count of titles that can't be right is none, and the progress is kept" {
  titles = each("-1", "1.5", "9223372036854775807", `"lots"`)
  expect from_stored("\{\"titles\":{titles},\"championship\":{stored([])}}")
    == Season { ..with_two_titles(stored([])), titles: 0 }
}

expect from_stored("not JSON") == Season()

test "a title is counted once, and only for the player" {
  (earlier, titles) = each((in_order, 3), ([4, 1, 2, 3], 2))
  var season = with_two_titles(stored([earlier, earlier]))
  final = record_on(season.go_on(1), _ => 200).outcome()
  expect season.count(final) and not season.count(final)
  expect season.titles == titles and season.next_terms() is none
  expect season.go_on(1).round == :opener and season.titles == titles
}

test "a title that's shared counts as one of the player's" {
  var season = with_two_titles(stored([in_order, [2, 1, 3, 4]]))
  expect season.count(with_handicaps([0, 0, 1, 2], terms: season.go_on(1)))
  expect season.championship is some(over) and is_champion(over, 0) and is_champion(over, 1)
  expect season.titles == 3
}

fn by_lane(race: Race) -> List<result.Line> { result.lines(race).sorted_by(line => line.lane) }

// A race counts at the instant that it's decided, three seconds before its tape ends.
test "what's counted as a race is decided is what the result shows later" (outing: Outing) {
  tape = record_outing(outing)
  var early = Tape(tape.frames[0].terms, tape.frames[0].pointer)
  while not early.latest().is_decided() { early.record(tape.frames[early.frames.size].pointer) }
  expect by_lane(early.outcome()) == by_lane(tape.outcome())
  expect early.outcome().pairs.map(pair => pair.judged_rope.tail)
    == tape.outcome().pairs.map(pair => pair.judged_rope.tail)
}

type Tab = Int where 0 <= it < 3
type Step = go_on(Tab) | start_over(Tab) | single(Tab) | finish(Tab)
type Steps = List<Step> where it.size <= 24

test "whatever three tabs do, each race counts once, and what's saved reads back" (steps: Steps) {
  var season = Season(), running = [Terms {}; 3], counted = Set<Int>(), results = 0
  for i, step in steps {
    match step {
      :go_on(tab) => {
        if season.next_terms() is none { results = 0 }
        running[tab] = season.go_on(u32(i))
      }
      :start_over(tab) => {
        season.start_over(u32(i))
        (running[tab], results) = (season.go_on(0), 0)
      }
      :single(tab) => running[tab] = Terms { form: 3 * i }
      :finish(tab) => {
        terms = running[tab]
        is_due = season.championship is some(current)
          and current.includes(terms)
          and not counted.has(terms.form)
        expect season.count(record_on(terms, _ => 260 + 50 * tab).outcome()) == is_due
        if is_due {
          counted.add(terms.form)
          results += 1
        }
      }
    }

    expect (season.championship?.results.size else 0) == results
    expect from_stored(json.encode(season)) == season
  }
}

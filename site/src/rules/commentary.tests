import ./tape_helpers { record, record_easing, record_on, smoothly }
import ./soft_ground { FirstYard, Patch }
import ./tape { Tape }
import ./terms { Terms }

fn topics(tape: Tape) -> List<Topic> {
  var commentary = Commentary {}, said: List<Topic> = [:off]
  for frame in tape.frames {
    commentary.watch(frame)
    if said.last() != commentary.topic { said.push(commentary.topic) }
  }

  said
}

test "a smooth win is called without any alarm" {
  expect topics(record(smoothly))
    is [:off, :building, :flying, :level(_), :floating, :closing, :won]
}

test "trouble with the rope doesn't wait its turn" {
  expect topics(record(_ => 550)) == [:off, :sliding, :last_inches, :dropped]
}

test "a rope that's dropped just short of the line is no finish" {
  said = topics(record(tick => if tick < 1550 { smoothly(tick) } else { 550 }))
  expect said[said.size - 2..] == [:dropped, :alone]
}

expect topics(record(_ => 0)) == [:off, :staring, :out_of_time]

test "the commentary says to ease back for the last 40 yards to the patch, and all the way across" (
  first_yard: FirstYard,
) {
  var commentary = Commentary {}
  for frame in record_on(Terms { round: :wet, patch: Patch { first_yard } }, _ => 240).frames {
    commentary.watch(frame)
    (nose, fist) = (frame.player().goat.nose.along, frame.player().jockey.fist.along)
    if nose >= (first_yard - 40) * yard and fist < (first_yard + 20) * yard {
      expect commentary.topic.line().contains("Ease back")
    } else if frame.tick > 6 * second {
      expect not commentary.topic.line().contains("Ease back")
    }
  }
}

test "a win in the championship makes nobody champions" {
  said = topics(record_on(Terms { round: :opener }, race => smoothly(race.tick)))
  expect said.last()?.line()
    == "The Opener goes to Baptiste and Madam Speaker! Five points, and a mango."
}

test "in the Final a gamble and a rival's lost rope are called, even from a dawdle or after the line" {
  is_dawdling = each(false, true)
  var losses = 0
  for form in 0..61 {
    terms = Terms { round: :final, form, patch: Patch { first_yard: 120 + form } }
    tape = if is_dawdling { record_on(terms, _ => 0) } else { record_easing(terms) }
    said = topics(tape)
    loose = tape.latest().pairs.filter(pair => not pair.judged_rope.is_held())
    expect is_dawdling or said.any(topic => topic is :gambling(_) | :rival_loose(_))
    expect said.any(topic => topic is :rival_loose(_)) == not loose.is_empty()
    expect said.all(topic => if topic is :rival_loose(lane) {
      loose.any(pair => pair.lane == lane)
    } else {
      true
    })

    losses += loose.size
  }

  expect losses >= 3
}

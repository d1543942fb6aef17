// Which race goes to the start next, and so what R means.
import ./broadcast
import ./official_result
import ./progress
import ./rules/terms { Terms }
import ./rules/units { inch }

// What R does, as do the buttons that stand for it.
pub fn request() {
  if official_result.is_owed() { official_result.open() } else { start_same_kind() }
}

// What those buttons are called, once a race of the championship is decided.
pub fn label() -> Text? {
  if official_result.ruling is none { return none }
  if official_result.ends_a_championship() and not official_result.is_owed() {
    "New championship"
  } else {
    "Next race"
  }
}

// A championship's race leads to whichever is due, and all else to a single race.
fn start_same_kind() {
  claim broadcast.tape.frames.size == 1 and broadcast.time == 0.0 and broadcast.phase == :marks
  claim if old (broadcast.phase == :preview or broadcast.tape.latest().terms.round is none) {
    is_single(broadcast.tape.latest().terms)
  }

  is_in_championship =
    broadcast.phase != :preview and broadcast.tape.latest().terms.round is not none
  if is_in_championship { join_championship() } else { start_single() }
}

pub fn start_single() {
  claim is_single(broadcast.tape.latest().terms)

  broadcast.go_to_the_start(Terms { form: Random.below(1_000_000) })
}

// A single race has a whole rope and no patch, wherever the championship stands.
spec fn is_single(terms: Terms) -> Bool {
  terms.round is none and terms.patch is none and terms.tails == [36 * inch; 4]
}

// The championship's next race stays the same until one has counted.
pub fn join_championship() { broadcast.go_to_the_start(progress.go_on()) }

// The official result of the race that's on the air: whether it counted toward the championship,
// whether the player has seen it, and so whether they're still owed it.
import ./broadcast
import ./progress { Ruling }
import ./replay
import ./rules/race { Race }

// The race is played out once, as its result opens, since a live tape changes with every frame.
pub type Showing = unseen | open(Race) | seen
pub var showing = Showing.unseen
pub live is_open = @showing is :open(_)

// A championship's race has one from the instant that it's decided until its tape is taken out.
pub var ruling: Ruling? = none

tested claim (@ruling is not none)
  == (broadcast.tape.latest().terms.round is not none and broadcast.tape.latest().is_decided())

pub fn ends_a_championship() -> Bool {
  @ruling?.has_counted == true and broadcast.tape.latest().terms.round == :final
}

// A decided race can't be paused. Saying so here lets keys.stet prove that R always ends a pause.
pub fn is_owed() -> Bool {
  ends_a_championship() and @showing is :unseen and broadcast.phase != :paused
}

// This is called once for each race, at the tick that decides it.
pub fn declare() {
  if broadcast.tape.latest().terms.round is none { return }
  @ruling = progress.count(broadcast.tape.outcome())
}

pub fn open() {
  claim identical(broadcast.tape, old broadcast.tape)

  replay.stop()
  @showing = :open(broadcast.tape.outcome())
}

pub fn close() {
  claim identical(broadcast.tape, old broadcast.tape)

  @showing = :seen
}

pub fn forget() {
  @ruling = none
  @showing = :unseen
}

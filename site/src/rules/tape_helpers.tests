// Tapes for tests, recorded by the rules alone with a pointer that follows a script.
import ./figures { inches_left }
import ./goat { Lure }
import ./pair { Verdict }
import ./race { Race }
import ./rope { Tail }
import ./soft_ground { FirstYard, Patch }
import ./tape { Tape }
import ./terms { Terms }
import ./units { centimeter }

// Records until the race is over, or `hand` gives none. It sees the latest frame, as a player does.
fn record_hand(terms: Terms, hand: fn(Race) -> Lure?) -> Tape {
  var tape = Tape(terms, Lure {})
  while not tape.latest().is_over() {
    pointer = hand(tape.latest()) else break
    tape.record(pointer)
  }

  tape
}

// Records a whole race. For each tick, `lead` says how many centimeters ahead the pointer is.
pub fn record(lead: fn(Int) -> Int) -> Tape { record_with_height(lead, _ => 0) }

pub fn record_with_height(lead: fn(Int) -> Int, height: fn(Int) -> Int) -> Tape {
  record_hand(Terms { form: 1 }, race => Lure {
    lead: lead(race.tick) * centimeter,
    height: height(race.tick) * centimeter,
  })
}

pub fn record_on(terms: Terms, lead: fn(Race) -> Int) -> Tape {
  record_hand(terms, race => Lure { lead: lead(race) * centimeter })
}

// Records a tick for each of these pointers, so the tape may stop in the middle of the race.
pub fn record_pointers(terms: Terms, pointers: [Lure]) -> Tape {
  record_hand(terms, race => pointers.get(race.tick))
}

// The player's verdict, and the inches that the result gives them.
pub fn ending(tape: Tape) -> (Verdict, Int) {
  pair = tape.outcome().player()
  (pair.verdict, inches_left(pair.judged_rope))
}

// A hand that moves twice a second at most. It finishes in 19.214 seconds with the whole tail.
pub fn in_small_steps(tick: Int) -> Int {
  if tick < 400 { 70 + 28 * (tick / 50) } else { min(248 + 12 * (tick / 100), 410) }
}

// Leads in small steps, but 50 centimeters less from when her nose reaches the patch until his fist
// leaves it, and then makes that up at 20 centimeters a second.
pub fn record_easing(terms: Terms) -> Tape {
  var eased = 0
  record_hand(terms, race => {
    pair = race.player()
    is_crossing = terms.patch is some(patch)
      and pair.goat.nose.along >= patch.start()
      and pair.jockey.fist.along < patch.end()
    eased = if is_crossing { 50 * centimeter } else { max(eased - centimeter / 5, 0) }
    Lure { lead: in_small_steps(race.tick) * centimeter - eased }
  })
}

// This finishes in 18.506 seconds with the whole tail.
pub fn smoothly(tick: Int) -> Int { min(60 + tick * 2 / 3, min(260 + tick / 8, 410)) }

// The pointer jumps to a place, given in centimeters from her nose, and stays there for some ticks.
pub data Move { lead: Int where -300 <= it <= 700, height: Int where -300 <= it <= 500, ticks: u8 }

pub fn Move.pointer(self) -> Lure {
  Lure { lead: @lead * centimeter, height: @height * centimeter }
}

pub fn tick_by_tick(moves: [Move]) -> List<Lure> {
  moves.flat_map(move => List.filled(Int(move.ticks), move.pointer()))
}

pub fn record_moves(moves: [Move]) -> Tape {
  pointers = tick_by_tick(moves)

  // Other moves meet other rivals.
  record_pointers(Terms { form: pointers.size }, pointers)
}

// Moves alone seldom reach top speed or the line. So this is a smooth race, until the pointer jumps
// ahead at some tick and stays there.
pub data Jump { tick: Int where 0 <= it <= 1850, lead: Int where 150 <= it <= 550 }

pub fn record_jump(jump: Jump) -> Tape {
  record(tick => if tick < jump.tick { smoothly(tick) } else { jump.lead })
}

// A race of the championship with soft ground, on any ropes. The pointer jumps as it does above,
// but may also drop back, and so wade through the patch.
pub data Outing {
  is_final: Bool,
  form: u16,
  tails: [Tail; 4],
  first_yard: FirstYard,
  jump_tick: Int where 0 <= it <= 1850,
  lead: Int where 0 <= it <= 550,
}

pub fn record_outing(outing: Outing) -> Tape {
  terms = Terms {
    round: if outing.is_final { :final } else { :wet },
    form: outing.form,
    tails: outing.tails,
    patch: Patch { first_yard: outing.first_yard },
  }

  record_on(terms, race => if race.tick < outing.jump_tick {
    smoothly(race.tick)
  } else {
    outing.lead
  })
}

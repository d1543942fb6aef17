// The player's best time and its run, which the browser keeps.
import json { Json }
import storage
import ./rules/best_run { BestRun, is_run_of, run_on }
import ./rules/race { FinishTime }
import ./rules/standings
import ./rules/tape { Tape }
import ./rules/terms { Terms }

// The two are saved as one, so that neither can be written without the other.
data Book { best_milliseconds: Int? = none, run: List<Int> = [] }
Book is Json { is_saved = true }

data StoredTime is Json { best_milliseconds: Int? = none }

live book = storage.slot("record-book", Book {}, from_text: from_stored)
pub live best = @book.value.best()

// What a race that went to the start now would draw its record line from.
pub fn run_to_beat(terms: Terms) -> BestRun? {
  claim result?.milliseconds == (if terms.patch is none { @best } else { none })

  if terms.patch is not none { return none }
  BestRun(try @best, @book.value.run)
}

// Only a race without soft ground can set a best time.
pub fn enter(tape: Tape) {
  race = tape.latest()
  if race.terms.patch is not none { return }
  time = standings.time_of(race.player()) else return

  // This runs at every frame after the finish. Asking here, as well as in `Book.note`, keeps each
  // of those from copying out the run and going to storage.
  if @book.value.is_beaten_by(time) { save(time, run_on(tape)) }
}

// Another tab may have saved a better time that this one hasn't heard of yet.
fn save(time: Int, run: [Int]) {
  proved require is_run_of(run, time)

  @book.change(it => it.note(time, run))
}

// A run that can't be read doesn't take the time with it.
fn from_stored(text: Str) -> Book? {
  if json.try_decode<Book>(text) is some(whole) { return whole }
  Book { best_milliseconds: (try json.try_decode<StoredTime>(text)).best_milliseconds, run: [] }
}

// Anything can be written into storage by hand, and a time that no race could give doesn't count.
fn Book.best(self) -> FinishTime? {
  claim if @best_milliseconds is some(time) and 10_000 <= time <= 45_000 {
    result == time
  } else {
    result is none
  }

  FinishTime.of(try @best_milliseconds)
}

fn Book.is_beaten_by(self, time: Int) -> Bool {
  if @best() is some(best) { time < best } else { true }
}

fn Book.note(edit self, time: Int, run: [Int]) {
  proved require is_run_of(run, time)
  claim if old @best_milliseconds is some(best) and 10_000 <= best <= min(time, 45_000) {
    @best_milliseconds == best and @run == old @run
  } else {
    @best_milliseconds == time and @run == run
  }

  if @is_beaten_by(time) { self = Book { best_milliseconds: time, run } }
}

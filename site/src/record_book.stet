// The player's best time, which the browser keeps.
import json { Json }
import storage
import ./rules/race { Race }
import ./rules/standings

data Book { best_milliseconds: Int? = none }
Book is Json

live book = storage.slot("record-book", Book {})
pub live best = @book.value.best()

// Only a race without soft ground can set a best time.
pub fn enter(race: Race) {
  if race.terms.patch is not none { return }
  time = standings.time_of(race.player()) else return
  if @best is some(best) and best <= time { return }
  save(time)
}

// Another tab may have saved a better time that this one hasn't heard of yet.
fn save(time: Int) { @book.change(it => it.note(time)) }

// Anything can be written into storage by hand, and a time that no race could give doesn't count.
fn Book.best(self) -> Int? {
  claim if @best_milliseconds is some(time) and 10_000 <= time <= 45_000 {
    result == time
  } else {
    result is none
  }

  stored = try @best_milliseconds
  if 10_000 <= stored <= 45_000 { stored } else { none }
}

fn Book.note(edit self, time: Int) {
  claim if old @best_milliseconds is some(best) and 10_000 <= best <= min(time, 45_000) {
    @best_milliseconds == best
  } else {
    @best_milliseconds == time
  }

  @best_milliseconds = min(time, @best() else time)
}

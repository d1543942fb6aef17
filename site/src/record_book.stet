// The player's best time, which the browser keeps.
import json { Json }
import storage
import ./rules/race { Race }
import ./rules/standings

data Book { best_milliseconds: Int? = none }
Book is Json

live book = storage.slot("record-book", Book {})
pub live best = @book.value.best_milliseconds

pub fn enter(race: Race) {
  time = standings.time_of(race.player()) else return
  if @best is some(best) and best <= time { return }
  @book.change(it => it.best_milliseconds = min(time, it.best_milliseconds else time))
}

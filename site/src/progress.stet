// The player's championship and titles, which the browser keeps.
import storage
import ./rules/championship { Championship }
import ./rules/race { Race }
import ./rules/season { Season, from_stored }
import ./rules/terms { Terms }

live saved = storage.slot("championship", Season(), from_text: from_stored)

pub live titles = @saved.value.titles
pub live next_round = @saved.value.next_terms()?.round

// Whether a race counted, and how its championship then stood. That's none if another tab had begun
// a new one.
pub data Ruling { has_counted: Bool, championship: Championship? }

// Each of these changes the newest saved value, even if this tab hasn't yet heard of it.
pub fn go_on() -> Terms {
  seed = draw_seed()
  @saved.change(it => it.go_on(seed))
}

pub fn start_over() {
  seed = draw_seed()
  @saved.change(it => it.start_over(seed))
}

pub fn count(race: Race) -> Ruling {
  has_counted = @saved.change(it => it.count(race))
  latest = @saved.value.championship
  championship = if latest is some(found) and found.includes(race.terms) { latest } else { none }
  Ruling { has_counted, championship }
}

fn draw_seed() -> u32 { u32(Random.below(1 << 32)) }

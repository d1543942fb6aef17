// All that's kept of the player's championships: the latest one, and how many they have won. The
// two are saved as one, so a Final can't count without its title.
import json { Json }
import ./championship { Championship, adds }
import ./points { is_champion }
import ./race { Race, player_lane }
import ./terms { Terms }

pub type Season { pub readonly titles: Size = 0, pub readonly championship: Championship? = none }
pub Season is Json { is_saved = true }

pub fn Season.new() -> Season { Season {} }

data StoredTitles is Json { titles: u32 }
data StoredProgress is Json { championship: Championship }

// Anything can be written into storage by hand. Each half is read by itself, so progress that
// breaks the rules doesn't take the titles with it.
pub fn from_stored(text: Str) -> Season? {
  Season {
    titles: json.try_decode<StoredTitles>(text)?.titles else 0,
    championship: json.try_decode<StoredProgress>(text)?.championship,
  }
}

// The race that "Continue" goes to, if a championship is under way.
pub fn Season.next_terms(self) -> Terms? { (try @championship).next_terms() }

pub fn Season.start_over(edit self, seed: u32) {
  claim @titles == old @titles and @championship == Championship(seed)

  @championship = Championship(seed)
}

// The race to run now, which is the Opener of a new championship if none is under way.
pub fn Season.go_on(edit self, seed: u32) -> Terms {
  claim @titles == old @titles and @next_terms() == result
  claim if old @next_terms() is not none { identical(self, old self) }

  if @next_terms() is none { @start_over(seed) }
  @next_terms() else panic("a new championship has all its races to run")
}

// Counts a race that has been played out, if it's the one that comes next.
pub fn Season.count(edit self, race: Race) -> Bool {
  claim result == (old @next_terms() == race.terms)
  claim if not result { identical(self, old self) }
  claim @titles
    == old @titles
      + (if result and @championship is some(now) and is_champion(now, player_lane) {
        1
      } else {
        0
      })

  claim if result {
    old @championship is some(was) and @championship is some(now) and adds(was, race, now)
  }

  // Neither this race nor any other run of it can count again, and a single race never counts.
  claim @next_terms() != race.terms
  claim if race.terms.round is none { not result }

  if edit @championship is some(championship) and championship.count(race) {
    if is_champion(championship, player_lane) { @titles += 1 }
    return true
  }

  false
}

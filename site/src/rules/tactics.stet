// The rivals run by the same rules as the player. Each has an unseen lure, which is moved to keep
// a certain strain on the rope.
import random
import ./course { finish_line }
import ./goat { Lure }
import ./jockey { Jockey }
import ./pair { Pair }
import ./rope { grip }
import ./soft_ground { Patch }
import ./terms { Terms }
import ./units { from_meters, meter, second, yard }

// How much of his grip a jockey means to use at the start and at the line, in percent. One who has
// a `gamble` asks that much of it in the run home, and hopes that his rope will last.
pub data Tactic { early: Int, late: Int, gamble: Int? = none }

pub const run_home = finish_line - 90 * yard

// A front runner, a stayer and a closer, in an order and on a form that the terms decide. In the
// Final they all run harder, and each gambles more than a fist can hold.
pub fn draw(terms: Terms) -> List<Tactic> {
  var rng = random.new(terms.form)
  var tactics = [(88, 22), (55, 50), (32, 78)].map(((early, late)) => {
    Tactic { early: early + rng.below(9), late: late + rng.below(9) }
  })

  rng.shuffle(edit tactics)
  if terms.round != :final { return tactics }

  // A whole rope lasts the run home at about 140 percent, and now and then a jockey goes for broke.
  tactics.map(usual => {
    gamble = if rng.below(16) == 0 { rng.between(135, 165) } else { rng.between(106, 136) }
    Tactic { ..usual, gamble }
  })
}

pub fn Tactic.lure(self, pair: Pair, player: Pair, patch: Patch?) -> Lure {
  // A rival's goat has nothing to chase without her jockey, so she pulls up.
  if not pair.rope.is_held() { return Lure {} }

  along = pair.goat.nose.along
  wander = (F64(along) / F64(17 * meter) * F64(pair.lane + 1) / 2.0).sin()
  Lure {
    lead: lead_for(@strain(along, player), pair.jockey, patch),
    height: from_meters(0.7 * wander),
  }
}

// A rival digs deeper when the player is ahead, and saves his grip when the player is behind.
// He pays no heed to a loose goat.
fn Tactic.strain(self, along: Int, player: Pair) -> Int {
  if along >= run_home and @gamble is some(gamble) { return gamble }
  planned = @early + (@late - @early) * along / finish_line
  deficit = if player.rope.is_held() { player.goat.nose.along - along } else { 0 }
  urgency = min(7 * deficit / meter, 22)

  // A clear leader coasts early on, which gives a slow starter someone to catch. One who means to
  // gamble only eases a little.
  least = if @gamble is none { -14 + 36 * along / finish_line } else { planned - 14 }
  min(max(planned + urgency, least), 106)
}

// The lead that puts `strain` percent of his grip on the rope. She has to want enough speed to
// carry the rope's load, and to gain on top of that as he does.
pub fn lead_for(strain: Int, jockey: Jockey, patch: Patch?) -> Int {
  pull = grip * strain / 100
  gain = jockey.best_push(patch) + pull
  wanted_speed = jockey.speed + (gain + pull) * second / 3
  wanted_speed * 2 * second / 7
}

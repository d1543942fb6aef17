// The rivals run by the same rules as the player. Each has an unseen lure, which is moved to keep
// a certain strain on the rope.
import random
import ./course { finish_line }
import ./goat { Lure }
import ./pair { Pair }
import ./rope { grip }
import ./soft_ground { Patch }
import ./units { from_meters, meter, second }

// How much of his grip a jockey means to use at the start and at the line, in percent.
pub data Tactic { early: Int, late: Int }

// A front runner, a stayer and a closer, in an order and on a form that the seed decides.
pub fn draw(seed: Int) -> List<Tactic> {
  var rng = random.new(seed)
  var tactics = [(88, 22), (55, 50), (32, 78)].map(((early, late)) => {
    Tactic { early: early + rng.below(9), late: late + rng.below(9) }
  })

  rng.shuffle(edit tactics)
  tactics
}

// A rival digs deeper when the player is ahead, and saves his grip when the player is behind.
// He pays no heed to a loose goat.
pub fn Tactic.lure(self, pair: Pair, player: Pair, patch: Patch?) -> Lure {
  along = pair.goat.nose.along
  planned = @early + (@late - @early) * along / finish_line
  deficit = if player.rope.is_held() { player.goat.nose.along - along } else { 0 }
  urgency = min(7 * deficit / meter, 22)

  // A clear leader coasts early on, which gives a slow starter someone to catch.
  least = -14 + 36 * along / finish_line
  pull = grip * min(max(planned + urgency, least), 106) / 100

  // She has to want enough speed to carry the rope's load, and to gain on top of that as he does.
  gain = pair.jockey.best_push(patch) + pull
  wanted_speed = pair.jockey.speed + (gain + pull) * second / 3
  wander = (F64(along) / F64(17 * meter) * F64(pair.lane + 1) / 2.0).sin()
  Lure { lead: wanted_speed * 2 * second / 7, height: from_meters(0.7 * wander) }
}

// A jockey knows nothing of the lure. He runs after his goat, and the rope does the rest.
import ./goat { Goat }
import ./rope { Rope, grip }
import ./soft_ground { Patch, is_soft }
import ./units { Share, Spot, centimeter, full, meter_per_second, meter_per_second_squared, second }

// The fastest that he can run by himself.
pub const solo_speed = 9 * meter_per_second

// His fist stays at least this far behind the collar, which keeps him clear of her heels.
pub const clearance = 130 * centimeter

const hardest_stop = 8 * meter_per_second_squared
const soft_ground_cost = 2 * meter_per_second_squared

pub data Jockey {
  fist: Spot,
  speed: Int = 0,
  // How far his stride has opened.
  stride: Share = 0,
}

// The jockey one tick later, given where his goat has just got to.
pub fn Jockey.follow(self, goat: Goat, rope: Rope, patch: Patch?) -> Jockey {
  claim 0 <= result.speed <= max(@speed, solo_speed) + rope.pull

  push = min(@wanted_push(goat, rope), @best_push(patch))
  room = goat.collar().along - clearance - @fist.along
  speed = max(min(@speed + push + rope.pull, room), 0)
  veer = ((goat.nose.across - @fist.across) / 25).clamp(-speed / 8, speed / 8)
  Jockey {
    fist: Spot { along: @fist.along + speed, across: @fist.across + veer },
    speed,
    stride: (@stride + @stride_change(rope)).clamp(0, full),
  }
}

// He tries to match her speed with the rope just taut. If he has lost it, he eases to a stop, and
// brakes in earnest if she's stopping ahead of him.
fn Jockey.wanted_push(self, goat: Goat, rope: Rope) -> Int {
  if not rope.is_held() {
    return if @speed > goat.speed { -hardest_stop } else { -hardest_stop / 2 }
  }

  to_keep_up = (goat.speed - @speed) * 6 / second + (rope.stretch() - centimeter / 2) / 400
  max(to_keep_up, -hardest_stop)
}

// The best that he can do for himself, on the ground that his fist is over.
pub fn Jockey.best_push(self, patch: Patch?) -> Int {
  claim result
    == @push_on_firm_ground()
      - (if is_soft(patch, @fist) { 2 * meter_per_second_squared } else { 0 })

  @push_on_firm_ground() - (if is_soft(patch, @fist) { soft_ground_cost } else { 0 })
}

// His legs give less the faster he goes. Past his own top speed they hold him back, and less so
// the further his stride has opened.
fn Jockey.push_on_firm_ground(self) -> Int {
  claim @speed + result <= max(@speed, solo_speed)

  if @speed <= solo_speed { return (solo_speed - @speed) / 220 }
  drag = 170 - 115 * @stride / full
  -((@speed - solo_speed) * drag / 10_000)
}

// A steady pull opens his stride, and a harder one opens it sooner. Slack or a snatch closes it.
fn Jockey.stride_change(self, rope: Rope) -> Int {
  if rope.is_sliding() { return 8 - rope.slip / 160 }
  if rope.pull == 0 or @speed < solo_speed * 2 / 3 { return -25 }
  3 + 10 * rope.pull / grip
}

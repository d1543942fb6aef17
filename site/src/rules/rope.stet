// The rope between a goat's collar and a jockey's fist. It has a little give. Past that it slides
// through the fist, and what has slid never comes back.
import ./units { centimeter, foot, inch, meter_per_second_squared }

pub const whole_rope = 11 * foot
pub const whole_tail = 36 * inch
pub const shortest_tail = 12 * inch
pub const give = 6 * centimeter

// The hardest pull that a fist can hold.
pub const grip = 3 * meter_per_second_squared

// What a jockey can start a race with behind his fist.
pub type Tail = Int where shortest_tail <= it <= whole_tail

pub type Rope {
  // What's left behind the fist.
  pub readonly tail: Int,
  // How far the collar was from the fist, when the rope was last held.
  pub readonly span: Int,
  pub readonly pull: Int,
  // How much slid in the latest tick.
  pub readonly slip: Int,
  // How many ticks ago it was dropped.
  pub readonly loose_for: Int = 0,
}
  claim 0 <= @tail <= whole_tail and @slip >= 0
  // The rope pulls only when it's held and taut.
  claim if @pull != 0 { @tail > 0 and @span > whole_rope - @tail }
  // It never pushes, and never tugs at a collar harder than a fist can grip.
  claim 0 <= @pull <= grip
  // Nobody holds a rope from further off than it reaches.
  claim if @tail > 0 { @span <= whole_rope - @tail + give }

pub fn Rope.new(span: Int, tail: Tail = whole_tail) -> Rope {
  Rope { tail, span: 0, pull: 0, slip: 0 }.drawn_to(span)
}

pub fn Rope.is_held(self) -> Bool { @tail > 0 }

pub fn Rope.is_sliding(self) -> Bool { @slip > 0 }

// How far the rope is stretched. It's negative while there's slack.
pub fn Rope.stretch(self) -> Int { @span - (whole_rope - @tail) }

// The rope once the collar is `span` from the fist.
pub fn Rope.drawn_to(self, span: Int) -> Rope {
  claim result.tail == @tail - result.slip
  claim result.is_sliding() == (@is_held() and span > whole_rope - @tail + give)
  claim result.is_held() == (@is_held() and span < whole_rope + give)
  claim if result.is_held() { result.span == span }
  claim if result.is_held() and span > whole_rope - @tail { result.pull > 0 }

  if not @is_held() { return Rope { ..self, slip: 0, loose_for: @loose_for + 1 } }
  stretch = span - (whole_rope - @tail)
  slip = (stretch - give).clamp(0, @tail)
  pull = if slip == @tail { 0 } else { (stretch.clamp(0, give) * grip).ceil_div(give) }
  Rope { tail: @tail - slip, span, pull, slip }
}

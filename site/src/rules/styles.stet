// How goats and sprinters run at each speed.
import ./gait { Leg, Style }
import ./goat { Goat }
import ./jockey { Jockey }
import ./units { as_fraction, in_meters, second }

// In meters from her nose, and from his fist.
pub const goat_shoulder = -0.56
pub const goat_haunch = -1.14
pub const jockey_hip = -0.64

// Her legs are the far hind, the far fore, the near hind and the near fore. She trots on diagonal
// pairs, and breaks into a gallop as she speeds up.
pub fn of_goat(goat: Goat) -> Style {
  speed = in_meters(goat.speed * second)
  gallop = gallop_of(goat)
  stride = 0.4 + 0.26 * speed
  Style {
    legs: [
      Leg { along: goat_haunch, across: 0.06, lag: 0.0 },
      Leg { along: goat_shoulder, across: 0.06, lag: 0.5 - 0.04 * gallop },
      Leg { along: goat_haunch, across: -0.06, lag: 0.5 - 0.39 * gallop },
      Leg { along: goat_shoulder, across: -0.06, lag: 1.0 - 0.42 * gallop },
    ],
    stride,
    contact: min(0.6 * stride, 0.4),
    lift: 0.07 + 0.19 * gallop,
    flare: 0.19 * gallop,
  }
}

// From 0 at a trot to 1 at a full gallop.
pub fn gallop_of(goat: Goat) -> F64 {
  ((in_meters(goat.speed * second) - 1.5) / 4.5).clamp(0.0, 1.0)
}

// His far leg comes first. As his stride opens it gets longer, and less of it is on the grass.
pub fn of_jockey(jockey: Jockey) -> Style {
  speed = in_meters(jockey.speed * second)
  (effort, open) = (effort_of(jockey), as_fraction(jockey.stride))
  stride = 0.8 + (0.37 + 0.13 * open) * speed

  // A sprinter pushes off further behind his hips than he lands in front of them.
  along = jockey_hip - 0.07 * effort
  Style {
    legs: [Leg { along, across: 0.06, lag: 0.0 }, Leg { along, across: -0.06, lag: 0.5 }],
    stride,
    contact: min(0.6 * stride, 0.78 - 0.28 * open),
    lift: 0.08 + (0.5 + 0.1 * open) * effort,
    flare: (0.33 + 0.2 * open) * effort,
  }
}

// From 0 when he's standing to 1 at a sprint.
pub fn effort_of(jockey: Jockey) -> F64 { min(in_meters(jockey.speed * second) / 7.5, 1.0) }

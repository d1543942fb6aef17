// The replay's director, who slows the tape for each highlight and cuts to the best camera for it.
import ../rules/course { finish_line }
import ../rules/highlights { Highlight, Kind }
import ../rules/race { player_lane }
import ../rules/tape { Tape }
import ../rules/units { in_meters }
import ./camera { Camera }
import ./lure_figure
import ./plane { Point }
import ./pose { Pose }

// A highlight takes up this many ticks on each side of its own.
pub const lead_in = 50

// The highlight that's playing out at `time`, if there is one.
pub fn featured(highlights: [Highlight], time: F64) -> Highlight? {
  nearest =
    try highlights.min_by(highlight => (highlight.tick - time.round().to_int_clamped()).abs())
  if (F64(nearest.tick) - time).abs() <= F64(lead_in) { nearest } else { none }
}

// The analyst goes on about one highlight until the next begins.
pub fn discussed(highlights: [Highlight], time: F64) -> Highlight? {
  if featured(highlights, time) is some(highlight) { return highlight }
  highlights.last_where(highlight => F64(highlight.tick) <= time)
}

// The first tick at which a highlight is featured, which is later if another is close before it.
pub fn cue(highlights: [Highlight], wanted: Highlight) -> Int {
  for tick in max(wanted.tick - lead_in, 0)..wanted.tick {
    if featured(highlights, F64(tick)) == wanted { return tick }
  }

  wanted.tick
}

pub fn speed(kind: Kind?) -> F64 {
  if kind is none { 0.5 } else { 0.25 }
}

// Between highlights this is the live camera, so the chalk lies just where the pointer did. It
// stays on that camera for a highlight whose own would lose any of the chalk.
pub fn shot(tape: Tape, highlights: [Highlight], size: Point, time: F64) -> Camera {
  nose = nose_at(tape, time)
  if featured(highlights, time) is some(highlight) and keeps_the_trail(tape, highlight, size) {
    return cut_for(highlight.kind, size, nose)
  }

  Camera.tracking(size, nose)
}

fn nose_at(tape: Tape, time: F64) -> F64 { Pose.at(tape, player_lane, time).goat.spot.along }

// A camera pans only one way, so it's enough to look at the two ends of the highlight.
fn keeps_the_trail(tape: Tape, highlight: Highlight, size: Point) -> Bool {
  (first, last) = (F64(highlight.tick - lead_in), F64(highlight.tick + lead_in))
  [first, last].all(time => {
    nose = nose_at(tape, time)
    points = lure_figure.trail(cut_for(highlight.kind, size, nose), nose, tape, last)
    points.all(point => lure_figure.is_in_view(size, point))
  })
}

fn cut_for(kind: Kind, size: Point, nose: F64) -> Camera {
  wide = Camera.tracking(size, nose)
  to_go = max(in_meters(finish_line) - nose, 0.0)
  match kind {
    :start => closer(wide, nose - 0.9, 1.4, 5.0)
    :stare => closer(wide, nose - 0.1, 2.2, 4.5)
    :flight => closer(wide, nose - 0.2, 1.12, 6.5)
    :drop => closer(wide, nose - 0.6, 0.85, wide.elevation)
    :finish => closer(wide, nose + 0.3 * to_go, 0.9, 1.3 * wide.elevation)
    :snatch | :towed => wide
  }
}

fn closer(wide: Camera, along: F64, zoom: F64, elevation: F64) -> Camera {
  Camera { ..wide, along, scale: zoom * wide.scale, elevation }
}

// The replay's director, who slows the tape for each highlight and cuts to the best camera for it.
import ../rules/course { finish_line }
import ../rules/highlights { Highlight, Kind }
import ../rules/race { player_lane }
import ../rules/tape { Tape }
import ../rules/units { in_meters }
import ./camera { Camera }
import ./chalk
import ./framing { Subject }
import ./lure_figure
import ./pose { Pose }
import ./screen { Screen }

// A highlight takes up this many ticks on each side of its own.
pub const lead_in = 50

// The highlight that's playing out at `time`, if there is one.
pub fn featured(highlights: [Highlight], time: F64) -> Highlight? {
  nearest =
    try highlights.min_by(highlight => (highlight.tick - time.round().to_int_clamped()).abs())
  if (F64(nearest.tick) - time).abs() <= F64(lead_in) { nearest } else { none }
}

// The analyst goes on about one highlight until the next begins.
pub fn discussed(highlights: [Highlight], time: F64) -> Highlight? {
  if featured(highlights, time) is some(highlight) { return highlight }
  highlights.last_where(highlight => F64(highlight.tick) <= time)
}

// The first tick at which a highlight is featured, which is later if another is close before it.
pub fn cue(highlights: [Highlight], wanted: Highlight) -> Int {
  for tick in max(wanted.tick - lead_in, 0)..wanted.tick {
    if featured(highlights, F64(tick)) == wanted { return tick }
  }

  wanted.tick
}

pub fn speed(kind: Kind?) -> F64 {
  if kind is none { 0.5 } else { 0.25 }
}

// Between highlights this is the live camera. Each shot is framed for all the chalk that it will
// show, so that it holds still while the trail grows.
pub fn shot(tape: Tape, highlights: [Highlight], screen: Screen, time: F64) -> Camera {
  pose = Pose.at(tape, player_lane, time)
  nose = pose.goat.spot.along
  var camera = Camera.tracking(screen.size, nose), last_tick = tape.latest().tick
  if featured(highlights, time) is some(highlight)
      and cut_for(highlight.kind, camera, nose) is some(cut) {
    (camera, last_tick) = (cut, highlight.tick + lead_in)
  }

  trail = lure_figure.trail(camera, nose, tape, F64(last_tick))
  pair = pose.areas(camera).map(area => Subject { area })
  framing.fit(camera, pair + chalk.subjects(screen.size, trail, highlights), screen.room())
}

fn cut_for(kind: Kind, wide: Camera, nose: F64) -> Camera? {
  to_go = max(in_meters(finish_line) - nose, 0.0)
  match kind {
    :start => closer(wide, nose - 0.9, 1.4, 5.0)
    :stare => closer(wide, nose - 0.1, 2.2, 4.5)
    :flight => closer(wide, nose - 0.2, 1.12, 6.5)
    :drop => closer(wide, nose - 0.6, 0.85, wide.elevation)
    :finish => closer(wide, nose + 0.3 * to_go, 0.9, 1.3 * wide.elevation)
    :snatch | :towed | :patch | :out_of_time => none
  }
}

fn closer(wide: Camera, along: F64, zoom: F64, elevation: F64) -> Camera {
  Camera { ..wide, along, scale: zoom * wide.scale, elevation }
}

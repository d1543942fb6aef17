// The analyst's chalk: the player's own pointer trail, presented as the goat's line of thought.
import browser
import math { tau }
import ../rules/course { lane_count }
import ../rules/highlights { Highlight, Kind }
import ../rules/race { player_lane }
import ../rules/styles { jockey_hip }
import ../rules/tape { Tape }
import ./area { Area }
import ./bubble { Bubble }
import ./camera { Camera, Place }
import ./director
import ./framing { Subject }
import ./lure_figure
import ./paint { Pen, disc, line, oval }
import ./plane { Point, polar, wave, xy }
import ./pose { Pose }
import ./screen { Screen }

const yellow = "#fff27a"
const red = "#ff2d2d"
const white = "#ffffff"
const slate = "#14312ae6"

const handwriting =
  "'Chalkboard SE', 'Segoe Print', 'Comic Sans MS', 'Comic Neue', casual, sans-serif"

// These are in widths of the chalk's line.
const shadow_width = 1.7
const slide_width = 1.7
const blot_radius = 1.9
const ring_radius = 3.5
const label_radius = 2.9
const label_distance = 16.0

// `width` is that of its line, in pixels.
type Chalk { pen: Pen, width: F64 }

// A highlight's point on the trail, and where its number is written.
pub data Mark { point: Point, label: Point }

pub fn draw(pen: Pen, camera: Camera, screen: Screen, tape: Tape, reel: [Highlight], time: F64) {
  chalk = Chalk { pen, width: line_width(camera.size) }
  pose = Pose.at(tape, player_lane, time)
  points = lure_figure.trail(camera, pose.goat.spot.along, tape, time)
  notes = marks(screen, points, reel)
  head = camera.project(pose.goat.spot + Place { along: -0.15, across: 0.0, height: 1.0 })
  pointer = points[points.size - 1]
  chalk.line_of_sight(head, pointer, camera.scale)
  if director.featured(reel, time) is some(highlight) {
    chalk.single_out(camera, pose, highlight.kind)
  }

  if director.discussed(reel, time) is some(highlight) {
    poses = List.filled_by(lane_count, lane => Pose.at(tape, lane, time))
    chalked = Area.around(points + notes.map(mark => mark.label)).widened(5.0 * chalk.width)
    chalk.thought(
      highlight.kind.thought,
      radius => bubble.place(camera, screen, poses, chalked, radius),
    )
  }

  // The trail goes on last, so that the rest of the chalk can't hide it.
  chalk.stroke(yellow, points)
  for stretch in slides(tape, points) { chalk.slide(stretch) }
  for i, mark in notes { chalk.footnote(mark, i + 1) }
  chalk.circle(
    if pose.pair.rope.is_sliding() { red } else { yellow },
    pointer,
    xy(ring_radius, ring_radius) * chalk.width,
  )
}

// The stretches of the trail that were drawn while rope was sliding.
fn slides(tape: Tape, trail: [Point]) -> List<List<Point>> {
  var stretches = List<List<Point>>()
  for tick in 1..trail.size {
    if not tape.frames[tick].player().rope.is_sliding() { continue }
    if not tape.frames[tick - 1].player().rope.is_sliding() { stretches.push([trail[tick - 1]]) }
    stretches[stretches.size - 1].push(trail[tick])
  }

  stretches
}

pub fn line_width(size: Point) -> F64 { max(min(size.x / 220.0, size.y / 130.0), 2.8) }

// What a shot has to show: the trail, with room for the ring anywhere on it, and room for a number
// below each highlight.
pub fn subjects(size: Point, trail: [Point], reel: [Highlight]) -> List<Subject> {
  width = line_width(size)
  ring = Area.centered(xy(0.0, 0.0), xy(width, width) * (ring_radius + shadow_width))
  label = Area { ..ring, bottom: (label_distance + label_radius + 1.0) * width }
  [Subject { area: Area.around(trail), margin: ring }]
    + noted(trail, reel).map(point => Subject { area: Area.around([point]), margin: label })
}

fn noted(trail: [Point], reel: [Highlight]) -> List<Point> {
  reel.filter_map(highlight => trail.get(highlight.tick))
}

// The numbers fan out, so that they can all be read where the pointer stood still. One that would
// be off the edge, or on top of another, moves aside.
pub fn marks(screen: Screen, trail: [Point], reel: [Highlight]) -> List<Mark> {
  width = line_width(screen.size)
  radius = xy(label_radius, label_radius) * width
  var placed = List<Mark>()
  for i, point in noted(trail, reel) {
    wanted = point + polar(label_distance * width, 0.76 + 0.36 * F64(i))
    taken = placed.map(mark => Area.centered(mark.label, radius))
    placed.push(Mark { point, label: screen.room().free_spot(wanted, radius, taken) else wanted })
  }

  placed
}

// A firm line with a broken edge, and a shadow to lift it off the crowd.
fn Chalk.stroke(self, color: Str, points: [Point]) {
  line(@pen, "#0b1f3350", shadow_width * @width, points)
  @pen.stroke_style = color
  @pen.line_width = 0.7 * @width
  @pen.stroke()
  @pen.save()
  @pen.line_cap = :butt
  @pen.set_line_dash([3.0, 2.0, 1.0, 1.0, 6.0, 2.0, 2.0])
  @pen.global_alpha = 0.55
  @pen.line_width = 1.2 * @width
  @pen.stroke()
  @pen.restore()
}

// A level pointer goes back over its own trail, so this lies on top of the yellow. It starts with a
// blot, since the pointer may have stood still for the whole slide.
fn Chalk.slide(self, points: [Point]) {
  disc(@pen, red, points[0], blot_radius * @width)
  line(@pen, red, slide_width * @width, points)
}

// It's drawn by hand, so it wobbles and goes a little more than once round.
fn Chalk.circle(self, color: Str, center: Point, radius: Point) {
  @stroke(color, List.filled_by(36, i => {
    turns = F64(i) / 32.0
    out = polar(0.96 + 0.08 * turns + 0.015 * wave(3.0 * turns), tau * turns - 2.0)
    center + xy(out.x * radius.x, out.y * radius.y)
  }))
}

fn Chalk.choose_font(self) { @pen.font = "bold {(4.2 * @width).round()}px {handwriting}" }

fn Chalk.write(self, color: Str, words: Str, center: Point) {
  @choose_font()
  @pen.fill_style = color
  @pen.fill_text(words, center.x, center.y)
}

fn Chalk.footnote(self, mark: Mark, number: Int) {
  Mark { point, label } = mark
  line(@pen, white, 0.35 * @width, [point, label])
  disc(@pen, white, point, 0.8 * @width)
  disc(@pen, slate, label, label_radius * @width)
  @write(white, "{number}", label)
}

fn Chalk.line_of_sight(self, head: Point, pointer: Point, scale: F64) {
  length = (pointer - head).length()
  if length < 1.2 * scale { return }
  (from, to) =
    (head.toward(pointer, 0.3 * scale / length), pointer.toward(head, 5.0 * @width / length))
  arc = List.filled_by(17, i => {
    from.toward(to, F64(i) / 16.0) - xy(0.0, 2.0 * @width + 0.12 * length * wave(F64(i) / 32.0))
  })

  (tip, back) = (arc[16], (arc[15] - arc[16]).angle())
  @stroke(white, arc)
  @stroke(white, [
    tip + polar(3.5 * @width, back - 0.5),
    tip,
    tip + polar(3.5 * @width, back + 0.5),
  ])
}

// Circles his fist or his stride, when that's what the analyst is talking about.
fn Chalk.single_out(self, camera: Camera, pose: Pose, kind: Kind) {
  (along, height, radius) = match kind {
    :snatch | :drop | :finish => (0.0, 1.25, xy(0.3, 0.27))
    :towed | :flight | :patch => (jockey_hip - 0.1, 0.42, xy(1.15, 0.6))
    :start | :stare | :out_of_time => return
  }

  center = camera.project(pose.jockey.spot + Place { along, across: 0.0, height })
  @circle(white, center, radius * camera.scale)
}

// `place` finds room for the bubble, with its wobbling rim.
fn Chalk.thought(self, words: Str, place: fn(Point) -> Bubble?) {
  @choose_font()
  radius = xy(0.55 * @pen.measure_text(words).width + 4.0 * @width, 6.5 * @width)
  Bubble { center, dots } = place(radius * 1.07 + xy(@width, @width)) else return
  for dot in dots { disc(@pen, white, dot.center, dot.radius) }
  oval(@pen, slate, center, radius.x, radius.y)
  @circle(white, center, radius)
  @write(white, words, center)
}

// Where the player is leading her, by pointing or by the arrow keys.
import ./broadcast
import ./draw/camera { Camera }
import ./draw/lure_figure
import ./draw/plane { xy }
import ./rules/goat { Lure }
import ./rules/units { centimeter, from_meters }

pub type Arrow = left | right | up | down

pub const starting_mark = Lure { lead: 70 * centimeter }

// What she's chasing.
pub var pointer = starting_mark

// Anywhere in the ring counts as its center. This is how far ahead of `pointer` the hand really is,
// and it's made up gently once they're running.
var excused_lead = 0

// From when an arrow key begins a countdown until she's next on the marks.
pub var is_led_by_keys = false
var held_arrows = Set<Arrow>()

// However a countdown was reached, it ends with the lead that she last had.
tested claim if broadcast.phase == :countdown {
  @pointer.lead == broadcast.tape.latest().pointer.lead
}

pub fn return_to_the_mark() {
  @pointer = broadcast.tape.latest().pointer
  @excused_lead = 0
  @is_led_by_keys = false
}

pub fn point(event: PointerEvent) {
  claim identical(broadcast.tape, old broadcast.tape)
    and identical(broadcast.time, old broadcast.time)
  claim if old broadcast.phase is not :marks | :countdown { broadcast.phase == old broadcast.phase }
  claim if broadcast.phase == :countdown and not old @is_led_by_keys {
    @pointer.lead == broadcast.tape.latest().pointer.lead
  }

  // While the keys lead her, nothing that the race goes by is changed.
  claim if old @is_led_by_keys {
    @is_led_by_keys
      and (broadcast.phase, @pointer, @excused_lead)
        == old (broadcast.phase, @pointer, @excused_lead)
      and identical(broadcast.seconds_to_start, old broadcast.seconds_to_start)
      and identical(@held_arrows, old @held_arrows)
  }

  if @is_led_by_keys { return }
  camera = Camera.tracking(xy(event.width, event.height), 0.0)
  hand = lure_figure.lure_at(camera, 0.0, xy(event.x, event.y))
  mark = broadcast.tape.latest().pointer
  if broadcast.can_start and lure_figure.is_on_mark(camera, mark, hand) { broadcast.count_down() }
  if broadcast.phase == :countdown and not lure_figure.is_level_with_mark(camera, mark, hand) {
    broadcast.take_marks()
  }

  if broadcast.phase == :countdown { @excused_lead = hand.lead - mark.lead }
  @pointer = Lure { ..hand, lead: hand.lead - @excused_lead }
}

pub fn hold(arrow: Arrow) {
  spec begins_a_countdown = old broadcast.phase == :marks and broadcast.phase == :countdown
  claim @is_led_by_keys == (old @is_led_by_keys or begins_a_countdown)
  claim if begins_a_countdown { @pointer == broadcast.tape.latest().pointer }

  @held_arrows.add(arrow)
  if broadcast.can_start {
    @pointer = broadcast.tape.latest().pointer
    @is_led_by_keys = true
    broadcast.count_down()
  }
}

pub fn release(arrow: Arrow) { @held_arrows.swap_remove(arrow) }

pub fn release_every_arrow() { @held_arrows = Set<Arrow>() }

// This is called for each frame of the live race.
pub fn advance(seconds: F64) {
  make_up_excused_lead(seconds)
  follow_the_arrows(seconds)
}

// Ten centimeters a second is gentler than a smooth draw, and leaves time to see the ring fill.
fn make_up_excused_lead(seconds: F64) {
  most = from_meters(0.1 * seconds)
  step = @excused_lead.clamp(-most, most)
  @excused_lead -= step
  @pointer.lead += step
}

// The right arrow draws ahead at about the rate that he can follow off the line, and the left backs
// off faster.
fn follow_the_arrows(seconds: F64) {
  ahead = 0.7 * held(:right) - 1.4 * held(:left)
  up = 1.5 * (held(:up) - held(:down))
  @pointer = lure_figure.kept_in_view(Lure {
    lead: @pointer.lead + from_meters(ahead * seconds),
    height: @pointer.height + from_meters(up * seconds),
  })
}

fn held(arrow: Arrow) -> F64 {
  if @held_arrows.has(arrow) { 1.0 } else { 0.0 }
}

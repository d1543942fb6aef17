// Which touch reaches the goat, and when.
//
// Usually it's the leading finger, at once, so that a stray second one isn't a snatch. While the
// picture can be pinched, it's only a finger that's down by itself, and only after `pinch_gap`.
import ./broadcast
import ./steering
import ./zoom

// The second finger of a pinch lands within this long of the first.
const pinch_gap = 300ms

// The first finger down leads. Once it has lifted, the next to land or move takes over.
type Fingers { down: Set<Int> = Set(), leading: Int? = none }

fn Fingers.touch(edit self, finger: Int) {
  @down.add(finger)
  if @leading is none { @leading = finger }
}

fn Fingers.lift(edit self, finger: Int) {
  @down.swap_remove(finger)
  if @leading == finger { @leading = none }
}

var fingers = Fingers {}

// This is waiting out `pinch_gap`. It outlasts its finger, so that a tap still counts.
var held_back: PointerEvent? = none

// The cards can be zoomed, so the picture has to offer a way back.
pub live can_pinch = zoom.is_zoomed and broadcast.phase is not :countdown | :racing

// A finger has landed on the picture, or moved on it.
pub fn follow(event: PointerEvent) {
  @fingers.touch(event.id)
  if @can_pinch {
    @held_back = if @fingers.down.size == 1 { event } else { none }
    point_unless_pinching()
  } else if @fingers.leading == event.id {
    steering.point(event)
  }
}

// A pinch may begin on the ring, and a countdown would put a stop to it.
action point_unless_pinching() {
  skip if running

  await sleep(pinch_gap)
  if @held_back is some(event) { steering.point(event) }
}

pub fn lift(event: PointerEvent) { @fingers.lift(event.id) }

// The browser has taken the touch for itself, as it does for a pinch.
pub fn cancel(event: PointerEvent) {
  @held_back = none
  lift(event)
}

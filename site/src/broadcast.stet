// What's on the air, and where the player is pointing.
import browser
import ./draw/camera { Camera }
import ./draw/lure_figure
import ./draw/plane { xy }
import ./official_result
import ./record_book
import ./replay
import ./rules/best_run { BestRun }
import ./rules/commentary { Commentary }
import ./rules/goat { Lure }
import ./rules/race { run_out, time_limit }
import ./rules/tape { Tape, continues }
import ./rules/terms { Terms }
import ./rules/units { centimeter, from_meters, second }
import ./sound

// On the `marks`, the race waits for the pointer to be brought to where the goat last saw it. That
// way neither a start nor the end of a pause is a snatch.
pub type Phase = preview | marks | countdown | racing | paused | replay

const starting_mark = Lure { lead: 70 * centimeter }
const seconds_a_beat = 0.7
const arrows: List<Text> = ["ArrowLeft", "ArrowRight", "ArrowUp", "ArrowDown"]

pub var phase = Phase.preview
pub var tape = line_up()
pub var pointer = starting_mark
pub var commentary = Commentary {}

// The best as it stood when this tape went in. A new one mustn't move the line in the replay.
pub var run_to_beat: BestRun? = none

// The instant of the tape that's on the screen, in ticks.
pub var time = 0.0

// Anywhere in the ring counts as its center. This is how far ahead of `pointer` the hand really is,
// and it's made up gently once they're running.
var excused_lead = 0

// From when the player leaves the window until they come back. It may still be under their mouse.
pub var is_away = false

// From when an arrow key begins a countdown until she's next on the marks.
pub var is_led_by_keys = false

var seconds_to_start = 0.0
var held_arrows = Set<Text>()

pub live is_leading = @phase is :marks | :countdown | :racing
pub live shown = @tape.frame_at(@time)
live can_start = @phase == :marks and not @is_away
pub live can_pause = (@phase is :countdown | :racing) and not @tape.latest().is_decided()
pub live beats_to_start = (@seconds_to_start / seconds_a_beat).ceil().to_int_clamped(1, 3)

// However a countdown was reached, it ends with the lead that she last had.
tested claim if @phase == :countdown { @pointer.lead == @tape.latest().pointer.lead }

// No countdown or undecided race runs while the player is in another window.
tested claim if @is_away { not @can_pause }

// What's shown behind the title card.
fn line_up() -> Tape { Tape(Terms {}, starting_mark) }

pub fn go_to_the_title_card() {
  @tape = line_up()
  @run_to_beat = none
  @time = 0.0
  official_result.forget()
  @phase = :preview
}

pub fn go_to_the_start(terms: Terms) {
  claim @tape.frames.size == 1 and @time == 0.0 and @phase == :marks
  claim @tape.latest().terms == terms

  @tape = Tape(terms, starting_mark)
  @run_to_beat = record_book.run_to_beat(terms)
  @time = 0.0
  @commentary = Commentary {}
  official_result.forget()
  take_marks()
}

pub fn take_marks() {
  claim identical(@tape, old @tape) and identical(@time, old @time) and @phase == :marks
  claim not @is_led_by_keys

  @pointer = @tape.latest().pointer
  @excused_lead = 0
  @is_led_by_keys = false
  @phase = :marks
}

pub fn pause() {
  claim identical(@tape, old @tape) and identical(@time, old @time)
  claim if (old @phase is :countdown | :racing)
      and @tape.latest().player().is_racing()
      and @tape.latest().tick < 45 * second {
    @phase == :paused
  } else {
    @phase == old @phase
  }

  @held_arrows = Set<Text>()
  if @can_pause { @phase = :paused }
}

fn count_down() {
  @seconds_to_start = 3.0 * seconds_a_beat
  @phase = :countdown
}

pub fn point(event: PointerEvent) {
  claim identical(@tape, old @tape) and identical(@time, old @time)
  claim if old @phase is not :marks | :countdown { @phase == old @phase }
  claim if @phase == :countdown and not old @is_led_by_keys {
    @pointer.lead == @tape.latest().pointer.lead
  }

  // While the keys lead her, nothing that the race goes by is changed.
  claim if old @is_led_by_keys {
    @is_led_by_keys
      and (@phase, @pointer, @excused_lead) == old (@phase, @pointer, @excused_lead)
      and identical(@seconds_to_start, old @seconds_to_start)
      and identical(@held_arrows, old @held_arrows)
  }

  if @is_led_by_keys { return }
  camera = Camera.tracking(xy(event.width, event.height), 0.0)
  hand = lure_figure.lure_at(camera, 0.0, xy(event.x, event.y))
  mark = @tape.latest().pointer
  if @can_start and lure_figure.is_on_mark(camera, mark, hand) { count_down() }
  if @phase == :countdown and not lure_figure.is_level_with_mark(camera, mark, hand) {
    take_marks()
  }

  if @phase == :countdown { @excused_lead = hand.lead - mark.lead }
  @pointer = Lure { ..hand, lead: hand.lead - @excused_lead }
}

pub fn hold_key(event: KeyEvent) {
  if not @is_leading or not arrows.has(event.key) or event.alt or event.meta { return }
  event.prevent_default()
  hold_arrow(event.key)
}

fn hold_arrow(arrow: Str) {
  claim @is_led_by_keys == (old @is_led_by_keys or (old @phase == :marks and @phase == :countdown))
  claim if old @phase == :marks and @phase == :countdown { @pointer == @tape.latest().pointer }

  @held_arrows.add(arrow)
  if @can_start {
    @pointer = @tape.latest().pointer
    @is_led_by_keys = true
    count_down()
  }
}

pub fn release_key(event: KeyEvent) { @held_arrows.swap_remove(event.key) }

task watch_the_window {
  window.on_blur(_ => leave())
  window.on_focus(_ => @is_away = false)
  document.on_visibilitychange(_ => {
    pause()

    // A page that the browser's Back button restores can have the focus without being told.
    if Window.is_visible() and document.has_focus() { @is_away = false }
  })

  await until false
}

// Nobody should lose a race while they're in another window, where a key's release isn't heard.
fn leave() {
  claim @is_away and not @can_pause

  @is_away = true
  pause()
}

pub fn advance(seconds: F64) {
  claim if old @phase != :racing { identical(@tape, old @tape) }
  claim if old @phase != :racing and old @phase != :replay { identical(@time, old @time) }
  claim if old @phase is :paused | :marks | :replay { @phase == old @phase }

  match @phase {
    :countdown => {
      @seconds_to_start -= seconds
      if @seconds_to_start <= 0.0 { @phase = :racing }
    }
    :racing => run_race(seconds)
    :replay => replay.advance(seconds)
    else => return
  }
}

fn run_race(seconds: F64) {
  make_up_excused_lead(seconds)
  steer_by_keys(seconds)
  @time += seconds * F64(second)
  while is_tick_due() { run_tick() }

  record_book.enter(@tape)

  // A result that was opened live keeps the replay waiting.
  if is_replay_due() and not official_result.is_open {
    @phase = :replay
    replay.begin()
  }
}

// The tape stops with the stewards' watch, so their verdict is shown over its last frame.
fn is_replay_due() -> Bool {
  race = @tape.latest()
  if race.is_out_of_time() { @time >= F64(time_limit + run_out) } else { race.is_over() }
}

// The tape is kept just ahead of the picture, which is drawn between two of its ticks.
fn is_tick_due() -> Bool {
  @phase == :racing and F64(@tape.latest().tick) < @time and not @tape.latest().is_over()
}

fn run_tick() {
  tick = @tape.latest().tick
  record_pointer()
  if @tape.latest().is_decided() and not @tape.frames[tick].is_decided() {
    official_result.declare()
  }

  @commentary.watch(@tape.latest())
  sound.follow(@tape.frames[tick].player(), @tape.latest().player())
}

// The one place where the page adds to its tape.
fn record_pointer() {
  claim continues(old @tape, @tape)
  claim (old @tape).latest().is_over() or @tape.latest().pointer == old @pointer

  @tape.record(@pointer)
}

// Only the replay can be wound. A live race goes at its own pace.
pub fn wind_to(time: F64) {
  claim identical(@tape, old @tape)
  claim if old @phase != :replay { identical(@time, old @time) }

  if @phase == :replay { @time = time.clamp(0.0, F64(@tape.latest().tick)) }
}

// Ten centimeters a second is gentler than a smooth draw, and leaves time to see the ring fill.
fn make_up_excused_lead(seconds: F64) {
  most = from_meters(0.1 * seconds)
  step = @excused_lead.clamp(-most, most)
  @excused_lead -= step
  @pointer.lead += step
}

// The right arrow draws ahead at about the rate that he can follow off the line, and the left backs
// off faster.
fn steer_by_keys(seconds: F64) {
  ahead = 0.7 * held("ArrowRight") - 1.4 * held("ArrowLeft")
  up = 1.5 * (held("ArrowUp") - held("ArrowDown"))
  @pointer = lure_figure.kept_in_view(Lure {
    lead: @pointer.lead + from_meters(ahead * seconds),
    height: @pointer.height + from_meters(up * seconds),
  })
}

fn held(arrow: Str) -> F64 {
  if @held_arrows.has(arrow) { 1.0 } else { 0.0 }
}

// What's on the air: the phase, the tape, and the instant of it that's showing.
import ./official_result
import ./presence
import ./record_book
import ./replay
import ./rules/best_run { BestRun }
import ./rules/commentary { Commentary }
import ./rules/race { run_out, time_limit }
import ./rules/tape { Tape, continues }
import ./rules/terms { Terms }
import ./rules/units { second }
import ./sound
import ./steering { starting_mark }

// On the `marks`, the race waits for the pointer to be brought to where the goat last saw it. That
// way neither a start nor the end of a pause is a snatch.
pub type Phase = preview | marks | countdown | racing | paused | replay

const seconds_a_beat = 0.7

pub var phase = Phase.preview
pub var tape = line_up()
pub var commentary = Commentary {}

// The best as it stood when this tape went in. A new one mustn't move the line in the replay.
pub var run_to_beat: BestRun? = none

// The instant of the tape that's on the screen, in ticks.
pub var time = 0.0

pub var seconds_to_start = 0.0

pub live shown = @tape.frame_at(@time)
pub live can_steer = @phase is :marks | :countdown | :racing
pub live can_start = @phase == :marks and not presence.is_away
pub live can_pause = (@phase is :countdown | :racing) and not @tape.latest().is_decided()
pub live beats_to_start = (@seconds_to_start / seconds_a_beat).ceil().to_int_clamped(1, 3)

// What's shown behind the title card.
fn line_up() -> Tape { Tape(Terms {}, starting_mark) }

pub fn go_to_the_title_card() {
  @tape = line_up()
  @run_to_beat = none
  @time = 0.0
  official_result.forget()
  @phase = :preview
}

pub fn go_to_the_start(terms: Terms) {
  claim @tape.frames.size == 1 and @time == 0.0 and @phase == :marks
  claim @tape.latest().terms == terms

  @tape = Tape(terms, starting_mark)
  @run_to_beat = record_book.run_to_beat(terms)
  @time = 0.0
  @commentary = Commentary {}
  official_result.forget()
  take_marks()
}

pub fn take_marks() {
  claim identical(@tape, old @tape) and identical(@time, old @time) and @phase == :marks
  claim not steering.is_led_by_keys

  steering.return_to_the_mark()
  @phase = :marks
}

pub fn pause() {
  claim identical(@tape, old @tape) and identical(@time, old @time)
  claim if (old @phase is :countdown | :racing)
      and @tape.latest().player().is_racing()
      and @tape.latest().tick < 45 * second {
    @phase == :paused
  } else {
    @phase == old @phase
  }

  // The player may be going to another window, where a key's release isn't heard.
  steering.release_every_arrow()
  if @can_pause { @phase = :paused }
}

pub fn count_down() {
  @seconds_to_start = 3.0 * seconds_a_beat
  @phase = :countdown
}

pub fn advance(seconds: F64) {
  claim if old @phase != :racing { identical(@tape, old @tape) }
  claim if old @phase != :racing and old @phase != :replay { identical(@time, old @time) }
  claim if old @phase is :paused | :marks | :replay { @phase == old @phase }

  match @phase {
    :countdown => {
      @seconds_to_start -= seconds
      if @seconds_to_start <= 0.0 { @phase = :racing }
    }
    :racing => run_race(seconds)
    :replay => replay.advance(seconds)
    else => return
  }
}

fn run_race(seconds: F64) {
  steering.advance(seconds)
  @time += seconds * F64(second)
  while is_tick_due() { run_tick() }

  record_book.enter(@tape)

  // A result that was opened live keeps the replay waiting.
  if is_replay_due() and not official_result.is_open {
    @phase = :replay
    replay.begin()
  }
}

// The tape stops with the stewards' watch, so their verdict is shown over its last frame.
fn is_replay_due() -> Bool {
  race = @tape.latest()
  if race.is_out_of_time() { @time >= F64(time_limit + run_out) } else { race.is_over() }
}

// The tape is kept just ahead of the picture, which is drawn between two of its ticks.
fn is_tick_due() -> Bool {
  @phase == :racing and F64(@tape.latest().tick) < @time and not @tape.latest().is_over()
}

fn run_tick() {
  tick = @tape.latest().tick
  record_pointer()
  if @tape.latest().is_decided() and not @tape.frames[tick].is_decided() {
    official_result.declare()
  }

  @commentary.watch(@tape.latest())
  sound.follow(@tape.frames[tick].player(), @tape.latest().player())
}

// The one place where the page adds to its tape.
fn record_pointer() {
  claim continues(old @tape, @tape)
  claim (old @tape).latest().is_over() or @tape.latest().pointer == old steering.pointer

  @tape.record(steering.pointer)
}

// Only the replay can be wound. A live race goes at its own pace.
pub fn wind_to(time: F64) {
  claim identical(@tape, old @tape)
  claim if old @phase != :replay { identical(@time, old @time) }

  if @phase == :replay { @time = time.clamp(0.0, F64(@tape.latest().tick)) }
}

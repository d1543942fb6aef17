// The replay's tape machine. It only moves the time that's shown, and never runs the race again.
import ./broadcast
import ./draw/director
import ./rules/highlights { Highlight }
import ./rules/race { Race }
import ./rules/units { second }

pub var reel = List<Highlight>()
pub var is_playing = false

// The official result is played out once, as it opens, since a live tape changes with every frame.
pub type Showing = unseen | open(Race) | seen
pub var official_result = Showing.unseen
pub live shows_result = @official_result is :open(_)

live featured = director.featured(@reel, broadcast.time)?.kind
pub live discussed = director.discussed(@reel, broadcast.time)
pub live last_tick = broadcast.tape.latest().tick

pub fn begin() {
  claim identical(broadcast.tape, old broadcast.tape)

  @reel = highlights.find(broadcast.tape)
  play_from(0)
}

fn play_from(tick: Int) {
  broadcast.wind_to(F64(tick))
  @is_playing = true
}

pub fn show(highlight: Highlight) {
  claim identical(broadcast.tape, old broadcast.tape)

  play_from(director.cue(@reel, highlight))
}

pub fn freeze_at(tick: Int) {
  claim identical(broadcast.tape, old broadcast.tape)

  broadcast.wind_to(F64(tick))
  @is_playing = false
}

pub fn play_or_pause() {
  claim identical(broadcast.tape, old broadcast.tape)

  if broadcast.time >= F64(@last_tick) { play_from(0) } else { @is_playing = not @is_playing }
}

pub fn advance(seconds: F64) {
  if not @is_playing { return }
  broadcast.wind_to(broadcast.time + seconds * F64(second) * director.speed(@featured))
  if broadcast.time >= F64(@last_tick) { show_result() }
}

pub fn show_result() {
  claim identical(broadcast.tape, old broadcast.tape)

  @is_playing = false
  @official_result = :open(broadcast.tape.outcome())
}

pub fn hide_result() {
  claim identical(broadcast.tape, old broadcast.tape)

  @official_result = :seen
}

pub fn forget_result() { @official_result = :unseen }

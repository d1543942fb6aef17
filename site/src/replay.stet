// The replay's tape machine. It only moves the time that's shown, and never runs the race again.
import ./broadcast
import ./draw/director
import ./official_result
import ./rules/highlights { Highlight }
import ./rules/units { second }

pub var reel = List<Highlight>()
pub var is_playing = false

live featured = director.featured(@reel, broadcast.time)?.kind
pub live discussed = director.discussed(@reel, broadcast.time)
pub live last_tick = broadcast.tape.latest().tick

pub fn begin() {
  claim identical(broadcast.tape, old broadcast.tape)

  @reel = highlights.find(broadcast.tape)
  play_from(0)
}

fn play_from(tick: Int) {
  broadcast.wind_to(F64(tick))
  @is_playing = true
}

pub fn show(highlight: Highlight) {
  claim identical(broadcast.tape, old broadcast.tape)

  play_from(director.cue(@reel, highlight))
}

pub fn freeze_at(tick: Int) {
  claim identical(broadcast.tape, old broadcast.tape)

  broadcast.wind_to(F64(tick))
  @is_playing = false
}

pub fn stop() { @is_playing = false }

pub fn play_or_pause() {
  claim identical(broadcast.tape, old broadcast.tape)

  if broadcast.time >= F64(@last_tick) { play_from(0) } else { @is_playing = not @is_playing }
}

pub fn advance(seconds: F64) {
  if not @is_playing { return }
  broadcast.wind_to(broadcast.time + seconds * F64(second) * director.speed(@featured))
  if broadcast.time >= F64(@last_tick) { official_result.open() }
}

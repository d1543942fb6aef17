// What P, R and M do.
import widgets/shortcuts { Command }
import ./broadcast
import ./next_race
import ./official_result
import ./replay
import ./sound

pub type Shortcut = restart | pause | sound

pub const commands: List<Command<Shortcut>> = [
  Command { id: :restart, label: "Restart", keys: "r" },
  Command { id: :pause, label: "Pause", keys: "p" },
  Command { id: :sound, label: "Sound", keys: "m" },
]

var listener = shortcuts.Listener()

// A key never leaves a dialog, so each card has to call this, as well as the page.
pub fn press(event: KeyEvent) {
  shortcut = @listener.press(event, commands) else return
  if shortcut != :sound and event.repeat { return }
  run(shortcut)
}

pub fn run(shortcut: Shortcut) {
  claim if shortcut == :pause { identical(broadcast.tape, old broadcast.tape) }

  // P and R both end a pause by way of the marks, and never go straight back to the race.
  claim if shortcut != :sound and old broadcast.phase == :paused { broadcast.phase == :marks }

  match shortcut {
    :restart => next_race.request()
    :pause if broadcast.phase == :paused => broadcast.take_marks()
    :pause if broadcast.phase == :replay => if not official_result.is_open {
      replay.play_or_pause()
    }
    :pause => broadcast.pause()
    :sound => sound.toggle()
  }
}

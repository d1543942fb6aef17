// What each key does: P, R and M are shortcuts, and the arrows steer her.
import widgets/shortcuts { Command }
import ./broadcast
import ./next_race
import ./official_result
import ./replay
import ./sound
import ./steering { Arrow }

pub type Shortcut = restart | pause | sound

pub const commands: List<Command<Shortcut>> = [
  Command { id: :restart, label: "Restart", keys: "r" },
  Command { id: :pause, label: "Pause", keys: "p" },
  Command { id: :sound, label: "Sound", keys: "m" },
]

var listener = shortcuts.Listener()

// A key never leaves a dialog, so each card has to call this, as well as the page.
pub fn press(event: KeyEvent) {
  shortcut = @listener.press(event, commands) else return
  if shortcut != :sound and event.repeat { return }
  run(shortcut)
}

pub fn run(shortcut: Shortcut) {
  claim if shortcut == :pause { identical(broadcast.tape, old broadcast.tape) }

  // P and R both end a pause by way of the marks, and never go straight back to the race.
  claim if shortcut != :sound and old broadcast.phase == :paused { broadcast.phase == :marks }

  match shortcut {
    :restart => next_race.request()
    :pause if broadcast.phase == :paused => broadcast.take_marks()
    :pause if broadcast.phase == :replay => if not official_result.is_open {
      replay.play_or_pause()
    }
    :pause => broadcast.pause()
    :sound => sound.toggle()
  }
}

// The arrows aren't shortcuts, since that widget doesn't hear a release.
table arrow_for(key: Str) -> Arrow? {
  "ArrowLeft"  => :left
  "ArrowRight" => :right
  "ArrowUp"    => :up
  "ArrowDown"  => :down
  else         => none
}

pub fn hold_arrow(event: KeyEvent) {
  arrow = arrow_for(event.key) else return
  if not broadcast.can_steer or event.alt or event.meta { return }
  event.prevent_default()
  steering.hold(arrow)
}

pub fn release_arrow(event: KeyEvent) {
  if arrow_for(event.key) is some(arrow) { steering.release(arrow) }
}

// The browser's menu would take the arrow keys, and their release wouldn't be heard.
pub fn keep_the_menu_shut(event: PointerEvent) {
  if broadcast.can_steer and steering.is_led_by_keys { event.prevent_default() }
}

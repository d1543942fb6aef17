// Whether the player is in this window. Nobody should lose a race while they're in another.
import browser
import ./broadcast

// From when the player leaves the window until they come back. It may still be under their mouse.
pub var is_away = false

// No countdown or undecided race runs while the player is in another window.
tested claim if @is_away { not broadcast.can_pause }

task watch_the_window {
  window.on_blur(_ => leave())
  window.on_focus(_ => @is_away = false)
  document.on_visibilitychange(_ => {
    broadcast.pause()

    // A page that the browser's Back button restores can have the focus without being told.
    if Window.is_visible() and document.has_focus() { @is_away = false }
  })

  await until false
}

fn leave() {
  claim @is_away and not broadcast.can_pause

  @is_away = true
  broadcast.pause()
}

// Whether the player has pinched the page larger.
import browser

// The browser's scale is a rounded float, so a page that's been pinched back out may not be given
// exactly 1. A thousandth is too little to see.
const least_zoom = 1.001

pub var is_zoomed = false

task watch_the_zoom {
  viewport = window.visual_viewport else return
  loop {
    @is_zoomed = viewport.scale > least_zoom
    _ = await viewport.next_resize()
  }
}

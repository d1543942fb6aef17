import test_tabs { BrowserTab, css, wait }
import ./helpers { open_with_two_wins }

with test_tabs

// Each tap lands on whatever is then at that spot of the window.
fn tap_six_times(tab: BrowserTab, x: F64, y: F64) {
  for _ in 0..6 {
    under = css(if tab.is_visible(css("dialog")) { "dialog" } else { "main" })
    corner = tab.bounding_box(under)
    tab.finger_down(under, x - corner.x, y - corner.y)
    tab.finger_up()
    wait(700ms)
  }
}

test "tapping on where the pause's Title card was doesn't erase the championship" {
  set_time_limit(2m)
  tab = open_with_two_wins()
  tab.resize(375, 553)
  button = tab.bounding_box("Start over")
  expect button.x < 295.0 < button.x + button.width and button.y < 370.0 < button.y + button.height
  tab.click("Continue")
  tab.press("right")
  tab.press("p")
  wait(1s)
  tap_six_times(tab, 295.0, 370.0)
  expect tab.count(css(".phase-paused")) == 0
  tab.reload()
  expect tab.is_visible("Next up: The Final.") and tab.is_visible("Continue")
}

import test_tabs { BrowserTab, css, wait }
import ./helpers { on_air, open_after, open_with_two_wins, phones, text_of }
import ./rules/championship_helpers { in_order }

with test_tabs

// Each tap lands on whatever is then at that spot of the window.
fn tap_six_times(tab: BrowserTab, x: F64, y: F64) {
  for _ in 0..6 {
    under = css(if tab.is_visible(css("dialog")) { "dialog" } else { "main" })
    corner = tab.bounding_box(under)
    tab.finger_down(under, x - corner.x, y - corner.y)
    tab.finger_up()
    wait(700ms)
  }
}

test "tapping on where the pause's Title card was doesn't erase the championship" {
  set_time_limit(2m)
  tab = open_with_two_wins()
  tab.resize(375, 553)
  button = tab.bounding_box("Start over")
  expect button.x < 295.0 < button.x + button.width and button.y < 370.0 < button.y + button.height
  tab.click("Continue")
  tab.press("right")
  tab.press("p")
  wait(1s)
  tap_six_times(tab, 295.0, 370.0)
  expect tab.count(css(".phase-paused")) == 0
  tab.reload()
  expect tab.is_visible("Next up: The Final.") and tab.is_visible("Continue")
}

test "six taps on any part of Start over don't erase the championship" {
  set_time_limit(3m)
  tab = open_with_two_wins()
  (width, height) = each((375, 553), (390, 800), (320, 568), (568, 320), (1100, 700))
  tab.resize(width, height)
  tab.set_frame_rate(1)
  (before, button) = (tab.stored(:local, "championship"), tab.bounding_box("Start over"))
  for (across, down) in [(0.05, 0.1), (0.95, 0.1), (0.5, 0.5), (0.05, 0.9), (0.95, 0.9)] {
    tap_six_times(tab, button.x + across * button.width, button.y + down * button.height)
    tab.press("escape")
    expect tab.stored(:local, "championship") == before
  }

  tab.reload()
  expect tab.is_visible("Next up: The Final.") and tab.is_visible("Continue")
}

test "in any window, the button that confirms is on the screen, and a finger's width from Start over" {
  set_time_limit(3m)
  tab = open_with_two_wins()
  for (width, height) in phones[..]
      + [(375, 553), (412, 380), (700, 700), (701, 700), (1920, 1080)] {
    tab.resize(width, height)
    asking = tab.bounding_box("Start over")
    tab.click("Start over")
    confirming = tab.bounding_box("Erase it")
    expect confirming.x >= 0.0 and confirming.x + confirming.width + 48.0 <= asking.x
    expect confirming.y >= 0.0 and confirming.y + confirming.height <= F64(height)
    tab.press("escape")
  }
}

test "Start over asks first, Enter and Escape keep the championship, and a yes keeps my title" {
  set_time_limit(2m)
  tab = open_with_two_wins(titles: 1)
  before = tab.stored(:local, "championship")
  for key in ["enter", "escape"] {
    tab.click("Start over")
    expect text_of(tab, "dialog p") == "This championship will be lost. Your titles will be kept."
    tab.press(key)
    expect tab.count(css("dialog")) == 0 and tab.is_visible("Next up: The Final.")
    expect tab.stored(:local, "championship") == before
  }

  tab.click("Start over")
  tab.click("Erase it")
  expect text_of(tab, ".order h2, .tail")
    == "The Opener · 1/3 | 36\u{2033} | 36\u{2033} | 36\u{2033} | 36\u{2033}"
  expect tab.has_text(css(".caption"), "Point at the ring")
  tab.press("right")
  expect tab.texts(css(".count")) == ["3"]
  tab.reload()
  expect tab.is_visible("Next up: The Opener.") and text_of(tab, ".titles") == "You have 1 title."
}

test "Start over draws a new championship, which a reload then continues" {
  tab = open_after([in_order], inches: 20)
  tab.click("Start over")
  tab.click("Erase it")
  expect on_air(tab) == "The Opener · 1/3 | 0.00 | 36 inches left"
  tab.reload()
  expect tab.is_visible("Next up: The Opener.")
}

// Which of the keys and the pointer leads her.
import test_tabs { BrowserTab, css, wait }
import ./helpers { lead, open_with_two_wins, picture, text_of }

with test_tabs

fn how_she_stands(tab: BrowserTab) -> Text { text_of(tab, "[role=timer], .to-go, .inches, .speed") }

// The mouse is left where "Continue" was, far ahead of her.
fn first_three_seconds(tab: BrowserTab, is_nudged: Bool) -> Text {
  button = tab.bounding_box("Continue")
  (x, y) = (button.x + button.width / 2.0, button.y + button.height / 2.0)
  tab.click("Continue")
  wait(500ms)
  tab.key_down("right")
  wait(1s)
  if is_nudged { tab.point_at(picture, x + 1.0, y) }
  expect tab.texts(css(".count")) == ["2"]
  wait(1.5s)
  expect text_of(tab, "[role=timer]") == "0.25"
  if is_nudged { tab.point_at(picture, x + 2.0, y) }
  wait(2.75s)
  tab.key_up("right")
  how_she_stands(tab)
}

test "a nudge of the mouse changes nothing in a race by the keys, until I point at the ring" {
  set_time_limit(2m)
  tab = open_with_two_wins()
  undisturbed = first_three_seconds(tab, false)
  expect text_of(tab, "[role=timer], .inches") == "3.00 | 36 inches left"
  tab.reload()
  expect first_three_seconds(tab, true) == undisturbed

  // Three seconds of the right arrow have drawn the ring 210 centimeters further ahead.
  tab.press("p")
  tab.click("Resume")
  lead(tab, 280)
  wait(2.25s)
  lead(tab, 550)
  expect test_tabs.becomes_true(10s, () => tab.is_visible("Loose goat!"))
}

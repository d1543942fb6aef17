import test_tabs { BrowserTab, TestColor, css, wait }
import ./helpers { lead_in_small_steps, lose_the_rope, picture, start_race, text_of }
import ./rules/tape_helpers { in_small_steps, record }

with test_tabs

// At the finish, the replay has her nose in the middle of the picture, with the checkers just
// beyond.
fn expect_nose_on_the_line(tab: BrowserTab, time: Str) {
  milliseconds = time.replace(".", "").to_int() else panic("it's a time")
  tab.type("Time", "{(milliseconds + 5) / 10}")
  wait(250ms)
  (short, beyond) = (tab.color_at(picture, 540.0, 560.0), tab.color_at(picture, 560.0, 560.0))
  expect short.g > short.r + 40 and beyond.g < beyond.r + 20

  // The post beyond them is red and navy, where the hoarding on each side is cream.
  post = List.filled_by(40, i => tab.color_at(picture, 550.0, 250.0 + 2.0 * F64(i)))
  expect post.has(TestColor { r: 255, g: 38, b: 64, a: 255 })
    and post.has(TestColor { r: 11, g: 31, b: 51, a: 255 })
}

test "a win is announced, replayed to the line and placed first" {
  set_time_limit(3m)
  tab = start_race()
  lead_in_small_steps(tab, 0, 20)
  time = text_of(tab, "[role=timer]")
  expect tab.is_visible("Champions!")
  expect time == figures.race_clock(record(in_small_steps).latest())
  wait(2s)
  expect_nose_on_the_line(tab, time)
  tab.click("Result")
  expect text_of(tab, "tbody tr:first-child") == "1 1 Madam Speaker Kerwin Baptiste {time} 36 in"
}

test "a lost rope has no place and no best time, and the result follows the replay" {
  tab = start_race()
  lose_the_rope(tab, until: :replay)
  tab.type("Time", "500")
  tab.click("Play")
  wait(2s)
  expect text_of(tab, "dialog h2") == "Loose goat!" and tab.count(css(".best")) == 0
  expect text_of(tab, "tbody td:first-child") == "1 | 2 | 3 | –"
  expect text_of(tab, "tbody tr:last-child") == "– 1 Madam Speaker Kerwin Baptiste Loose 0 in"
  tab.click("Back to the replay")
  tab.click("Play")
  wait(1s)
  tab.click("Result")
  wait(1s)
  tab.press("escape")
  expect text_of(tab, "[role=timer]") == "0.25"
}

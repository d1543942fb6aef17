import test_tabs { BrowserTab, TestColor, becomes_true, css, wait }
import ./helpers { lead, lead_in_small_steps, lose_the_rope, picture, set_off, start_race, text_of }
import ./rules/tape_helpers { in_small_steps, record }

with test_tabs

// At the finish, the replay has her nose in the middle of the picture, with the checkers just
// beyond.
fn expect_nose_on_the_line(tab: BrowserTab, time: Str) {
  milliseconds = time.replace(".", "").to_int() else panic("it's a time")
  tab.type("Time", "{(milliseconds + 5) / 10}")
  wait(250ms)
  (short, beyond) = (tab.color_at(picture, 540.0, 560.0), tab.color_at(picture, 560.0, 560.0))
  expect short.g > short.r + 40 and beyond.g < beyond.r + 20

  // The post beyond them is red and navy, where the hoarding on each side is cream.
  post = List.filled_by(40, i => tab.color_at(picture, 550.0, 250.0 + 2.0 * F64(i)))
  expect post.has(TestColor { r: 255, g: 38, b: 64, a: 255 })
    and post.has(TestColor { r: 11, g: 31, b: 51, a: 255 })
}

test "a win is announced, placed first, and kept as a best time only if it is one" {
  set_time_limit(3m)
  old_best = each(17_001, 25_000)
  tab = start_race()
  tab.store(:local, "record-book", "\{\"best_milliseconds\":{old_best}}")
  lead_in_small_steps(tab, 0, 20)
  time = text_of(tab, "[role=timer]")
  expect tab.is_visible("Champions!")
  expect time == figures.race_clock(record(in_small_steps).latest())
  wait(2s)
  expect_nose_on_the_line(tab, time)
  tab.click("Result")
  expect text_of(tab, "tbody tr:first-child") == "1 1 Madam Speaker Kerwin Baptiste {time} 36 in"
  tab.reload()
  best = if old_best == 17_001 { "17.001" } else { time }
  expect text_of(tab, ".best") == "Your best is {best} seconds."
}

test "a lost rope has no place and no best time, and the result follows the replay" {
  tab = start_race()
  lose_the_rope(tab, until: :replay)
  tab.type("Time", "500")
  tab.click("Play")
  wait(2s)
  expect text_of(tab, "dialog h2") == "Loose goat!" and tab.count(css(".best")) == 0
  expect text_of(tab, "tbody td:first-child") == "1 | 2 | 3 | –"
  expect text_of(tab, "tbody tr:last-child") == "– 1 Madam Speaker Kerwin Baptiste Loose 0 in"
  tab.click("Back to the replay")
  tab.click("Play")
  wait(1s)
  tab.click("Result")
  wait(1s)
  tab.press("escape")
  expect text_of(tab, "[role=timer]") == "0.25"
}

test "racing again from the result doesn't bring it back over the next replay" {
  tab = start_race()
  lose_the_rope(tab, until: :result)
  tab.click(css("dialog .go"))
  set_off(tab)
  lose_the_rope(tab, until: :replay)
  expect tab.count(css("dialog")) == 0
}

test "a better time from another tab is kept, even if this one hasn't heard of it" {
  set_time_limit(2m)
  tab = start_race()
  tab.store(:local, "record-book", `{"best_milliseconds":17001}`, is_heard: false)
  lead_in_small_steps(tab, 0, 20)
  expect tab.is_visible("Champions!")
  tab.reload()
  expect text_of(tab, ".best") == "Your best is 17.001 seconds."
}

test "a goat who crosses the line without her jockey saves nothing" {
  set_time_limit(2m)
  tab = start_race()
  lead_in_small_steps(tab, 0, 15)
  lead(tab, 550)
  expect becomes_true(6s, () => tab.has_text(css(".caption"), "it doesn’t count"))
  wait(3s)
  tab.click("Result")
  expect text_of(tab, "dialog h2") == "Loose goat!" and tab.stored(:local, "record-book") is none
}

test "a finish that can't be saved still gets its replay and its result" {
  set_time_limit(2m)
  tab = start_race()
  tab.set_storage_full(true)
  lead_in_small_steps(tab, 0, 22)
  tab.click("Result")
  expect text_of(tab, "dialog h2") == "Champions!" and tab.stored(:local, "record-book") is none
}

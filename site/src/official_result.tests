import test_tabs { BrowserTab, css, wait }
import ./helpers { lose_the_rope, on_air, open_with_two_wins, set_off, start_race, text_of }
import ./rules/figures
import ./rules/championship_helpers { in_order, stored, stored_season }
import ./rules/season

with test_tabs

const new_opener = "The Opener · 1/3 | 0.00 | 36 inches left"

fn lose_the_final() -> BrowserTab {
  tab = open_with_two_wins()
  tab.click("Continue")
  set_off(tab)
  lose_the_rope(tab)
  tab
}

fn expect_the_last_result(tab: BrowserTab) {
  expect text_of(tab, "dialog .eyebrow") == "Official result · The Final"
  expect tab.has_text(css(".champions"), "Madam Speaker and Kerwin Baptiste are Easter champions")
  expect text_of(tab, ".points tbody tr:first-child") == "1 1 Madam Speaker 5 5 0 10"
  expect text_of(tab, "dialog .go") == "New championship"
}

test "an R that's held just after the Final opens its result, and the next one begins again" {
  set_time_limit(2m)
  tab = lose_the_final()
  wait(250ms)
  tab.key_down("r")
  for _ in 0..8 {
    expect_the_last_result(tab)
    wait(1s)
    tab.key_repeat("r")
  }

  tab.key_up("r")
  expect_the_last_result(tab)
  tab.press("r")
  expect on_air(tab) == new_opener
  tab.reload()
  expect text_of(tab, ".titles") == "You have 1 title."
}

test "the desk's Next race opens the Final's result, and after any other race R goes on at once" {
  set_time_limit(2m)
  tab = lose_the_final()
  wait(3.5s)
  tab.click(css(".desk .go", text: "Next race"))
  expect_the_last_result(tab)
  tab.click("Back to the replay")
  tab.click(css(".desk .go", text: "New championship"))
  expect on_air(tab) == new_opener
  set_off(tab)
  lose_the_rope(tab)
  tab.press("r")
  expect on_air(tab) == "The Wet · 2/3 | 0.00 | 12 inches left"
}

test "the result has the outcome that was counted, whether it's opened live or after the replay" {
  set_time_limit(2m)
  tab = lose_the_final()
  counted = season.from_stored(tab.stored(:local, "championship") else "")?.championship
    else panic("it's saved")
  times = counted.results[2]
    .filter_map(ending => ending.time)
    .sorted()
    .map(time => figures.finish_time(time))
  tab.click("Next race")
  expect times.size > 0 and tab.texts(css(".placings td:nth-child(3)"))[..times.size] == times
  live_result = text_of(tab, "dialog")

  // The replay waits for the result to be closed, and then plays from its start.
  wait(5s)
  expect text_of(tab, ".bug") == "Live"
  tab.click("Back to the replay")
  wait(1s)
  expect text_of(tab, "dialog, .bug, [role=timer]") == "Replay | 0.25"
  tab.click("Result")
  expect text_of(tab, "dialog") == live_result
}

test "however the last result has been seen, R then begins a new championship" {
  set_time_limit(3m)
  tab = lose_the_final()
  way = each("R, live", "R, in the replay", "Result", "the replay's end")
  if way != "R, live" { wait(3.5s) }
  match way {
    "Result" => tab.click("Result")
    "the replay's end" => {
      tab.type("Time", "500")
      tab.click("Play")
      wait(2s)
    }
    else => tab.press("r")
  }

  expect_the_last_result(tab)
  tab.press("escape")
  expect tab.is_visible("New championship") and not tab.is_visible("Next race")
  tab.press("r")
  expect on_air(tab) == new_opener
}

test "an Enter that's held on Next race doesn't run on through the last result" {
  tab = lose_the_final()
  tab.focus("Next race")
  tab.key_down("enter")
  for _ in 0..3 { tab.key_repeat("enter") }
  tab.key_up("enter")
  expect_the_last_result(tab)
  tab.press("enter")
  expect on_air(tab) == new_opener
}

test "a Final that runs out of time has its result opened too" {
  set_time_limit(3m)
  tab = open_with_two_wins()
  tab.click("Continue")
  set_off(tab)
  wait(45.25s)
  expect text_of(tab, ".bug, .banner") == "Live | Out of time"
  tab.press("r")
  wait(4s)
  expect_the_last_result(tab)
}

test "New championship joins one that another tab has begun, whether or not this tab has heard" {
  set_time_limit(2m)
  tab = open_with_two_wins(titles: 1)
  tab.click("Continue")
  set_off(tab)
  lose_the_rope(tab)
  tab.press("r")
  expect_the_last_result(tab)
  begun = stored_season(stored([in_order], seed: 8), titles: 2)
  tab.store(:local, "championship", begun, is_heard: each(true, false))
  tab.click(css("dialog .go", text: "New championship"))
  expect on_air(tab) == "The Wet · 2/3 | 0.00 | 12 inches left"
  tab.reload()
  expect tab.is_visible("Next up: The Wet.") and text_of(tab, ".titles") == "You have 2 titles."
}

test "racing again from the result doesn't bring it back over the next replay" {
  tab = start_race()
  lose_the_rope(tab, until: :result)
  tab.click(css("dialog .go"))
  set_off(tab)
  lose_the_rope(tab, until: :replay)
  expect tab.count(css("dialog")) == 0
}

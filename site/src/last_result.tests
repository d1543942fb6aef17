// The end of a championship is always seen before the next one begins.
import test_tabs { BrowserTab, becomes_true, css, wait }
import ./helpers { lead, open_with_two_wins, set_off, text_of }

with test_tabs

const new_opener = "The Opener · 1/3 | 0.00 | 36 inches left"

fn on_air(tab: BrowserTab) -> Text { text_of(tab, "dialog h2, .order h2, [role=timer], .inches") }

// This stops within a quarter of a second of the rope's going.
fn snatch(tab: BrowserTab) {
  set_off(tab)
  lead(tab, 550)
  expect becomes_true(5s, () => tab.is_visible("Loose goat!"))
}

fn lose_the_final() -> BrowserTab {
  tab = open_with_two_wins()
  tab.click("Continue")
  snatch(tab)
  tab
}

fn expect_the_last_result(tab: BrowserTab) {
  expect text_of(tab, "dialog .eyebrow") == "Official result · The Final"
  expect tab.has_text(css(".champions"), "Madam Speaker and Kerwin Baptiste are Easter champions")
  expect text_of(tab, ".points tbody tr:first-child") == "1 1 Madam Speaker 5 5 0 10"
  expect text_of(tab, "dialog .go") == "New championship"
}

test "an R that's held just after the Final opens its result, and the next one begins again" {
  set_time_limit(2m)
  tab = lose_the_final()
  wait(250ms)
  tab.key_down("r")
  for _ in 0..8 {
    expect_the_last_result(tab)
    wait(1s)
    tab.key_repeat("r")
  }

  tab.key_up("r")
  expect_the_last_result(tab)
  tab.press("r")
  expect on_air(tab) == new_opener
  tab.reload()
  expect text_of(tab, ".titles") == "You have 1 title."
}

test "so does the desk's Next race, and after any other race R goes on at once" {
  set_time_limit(2m)
  tab = lose_the_final()
  wait(3.5s)
  tab.click(css(".desk .go", text: "Next race"))
  expect_the_last_result(tab)
  tab.click("Back to the replay")
  tab.click(css(".desk .go", text: "New championship"))
  expect on_air(tab) == new_opener
  snatch(tab)
  tab.press("r")
  expect on_air(tab) == "The Wet · 2/3 | 0.00 | 12 inches left"
}

import test_tabs { css, wait }
import ./helpers {
  lose_the_rope, on_air, open_after, open_page, open_with_two_wins, set_off, start_race, text_of,
}
import ./rules/championship_helpers { in_order, stored, stored_season }

with test_tabs

test "a restart after a lost rope begins afresh" {
  tab = start_race()
  lose_the_rope(tab)
  tab.click("Restart")
  tab.press("r")
  set_off(tab)
  wait(250ms)
  expect not tab.is_visible("Loose goat!") and tab.has_text(css(".caption"), "And they’re off!")
  expect text_of(tab, "[role=timer], .inches") == "0.25 | 36 inches left"
}

test "R and Next race go on once a race is decided, and after the Final's result they begin again" {
  set_time_limit(2m)
  tab = open_page()
  tab.click("Race for the title")
  expect on_air(tab) == "The Opener · 1/3 | 0.00 | 36 inches left"
  set_off(tab)
  lose_the_rope(tab)
  tab.press("r")
  expect on_air(tab) == "The Wet · 2/3 | 0.00 | 12 inches left"
  set_off(tab)
  lose_the_rope(tab)
  tab.click("Next race")
  expect on_air(tab) == "The Final · 3/3 | 0.00 | 12 inches left"
  set_off(tab)
  lose_the_rope(tab, until: :replay)
  tab.click("Next race")
  tab.click(css("dialog .go", text: "New championship"))
  expect on_air(tab) == "The Opener · 1/3 | 0.00 | 36 inches left"
}

test "the pause and the result lead to the title card, and a single race leaves the championship alone" {
  set_time_limit(2m)
  tab = open_after([in_order], inches: 20)
  tab.click("Continue")
  set_off(tab)
  before = tab.stored(:local, "championship")
  tab.press("p")
  tab.click("Title card")
  expect tab.is_visible("Next up: The Wet.") and tab.count(css(".graphics, dialog")) == 0

  // On the title card, R and Enter both go to a single race.
  tab.press(each("r", "enter"))
  expect on_air(tab) == "Buccoo · The Final | 0.00 | 36 inches left"
  set_off(tab)
  lose_the_rope(tab, until: :result)
  tab.click("Title card")
  expect tab.stored(:local, "championship") == before
  tab.click("Continue")
  expect on_air(tab) == "The Wet · 2/3 | 0.00 | 20 inches left"
}

test "after a Final that didn't count, R goes straight to the race that's due" {
  tab = open_with_two_wins()
  tab.click("Continue")
  tab.store(:local, "championship", stored_season(stored([in_order])))
  set_off(tab)
  lose_the_rope(tab)
  expect tab.is_visible("Next race")
  tab.press("r")
  expect on_air(tab) == "The Wet · 2/3 | 0.00 | 12 inches left"
}

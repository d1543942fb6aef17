import test_tabs { BrowserTab, wait }
import ./helpers {
  lead, lead_in_small_steps, lose_the_rope, on_air, open_after, open_page, set_off, text_of,
}
import ./rules/championship_helpers { in_order, stored, stored_season }

with test_tabs

test "a championship goes on from race to race though nothing can be saved" {
  set_time_limit(2m)
  tab = open_page()
  tab.set_storage_full(true)
  tab.click("Race for the title")
  set_off(tab)
  lose_the_rope(tab)
  tab.press("r")
  set_off(tab)
  lose_the_rope(tab)
  tab.press("r")
  expect on_air(tab) == "The Final · 3/3 | 0.00 | 12 inches left"
  expect tab.stored(:local, "championship") is none
}

fn first_five_seconds(tab: BrowserTab) -> Text {
  set_off(tab)
  lead(tab, 240)
  wait(5s)
  text_of(tab, ".graphics")
}

test "until it's decided, R or a reload runs the same race again, and then it counts" {
  set_time_limit(3m)
  tab = open_after([in_order])
  tab.click("Continue")
  seen = first_five_seconds(tab)
  expect on_air(tab) == "The Wet · 2/3 | 5.00 | 27 inches left"
  tab.press("r")
  expect first_five_seconds(tab) == seen
  tab.reload()
  tab.click("Continue")
  expect first_five_seconds(tab) == seen

  tab.press("r")
  set_off(tab)
  lose_the_rope(tab)
  tab.reload()
  expect tab.is_visible("Next up: The Final.")
  tab.click("Continue")
  expect on_air(tab) == "The Final · 3/3 | 0.00 | 12 inches left"
}

test "Start over draws a new championship, which a reload then continues" {
  tab = open_after([in_order], inches: 20)
  tab.click("Start over")
  tab.click("Erase it")
  expect on_air(tab) == "The Opener · 1/3 | 0.00 | 36 inches left"
  tab.reload()
  expect tab.is_visible("Next up: The Opener.")
}

test "an old best is shown with no titles, and with progress that breaks the rules" {
  tab = open_page()
  tab.store(:local, "record-book", `{"best_milliseconds":19214}`)
  tab.reload()
  expect text_of(tab, ".best, .titles") == "Your best is 19.214 seconds. | No titles yet."
  for (progress, is_fair) in [
    (stored([in_order]), true),
    (stored([in_order, in_order, in_order, in_order]), false),
    (stored([in_order], inches: 40), false),
    (stored([in_order], wet_patch: 300), false),
  ] {
    tab.store(:local, "championship", stored_season(progress))
    tab.reload()
    expect tab.is_visible("Continue") == is_fair and tab.is_visible("Race for the title") != is_fair
    expect text_of(tab, ".best") == "Your best is 19.214 seconds."
  }
}

test "the Opener can set a best time, and a race with soft ground can't" {
  set_time_limit(3m)
  (races, time, best) = each((0, "19.214", "19.214"), (1, "19.401", "30.000"))
  tab = open_after([in_order][..races])
  tab.store(:local, "record-book", `{"best_milliseconds":30000}`)
  tab.click("Continue")
  set_off(tab)
  lead_in_small_steps(tab, 0, 20)
  expect text_of(tab, "[role=timer]") == time
  tab.reload()
  expect text_of(tab, ".best") == "Your best is {best} seconds."
}

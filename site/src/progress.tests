import test_tabs { BrowserTab, css, wait }
import ./helpers {
  lead, lead_in_small_steps, lose_the_rope, on_air, open_after, open_page, set_off, text_of,
}
import ./rules/championship_helpers { in_order, stored, stored_season }

with test_tabs

test "a championship goes on from race to race though nothing can be saved" {
  set_time_limit(2m)
  tab = open_page()
  tab.set_storage_full(true)
  tab.click("Race for the title")
  set_off(tab)
  lose_the_rope(tab)
  tab.press("r")
  set_off(tab)
  lose_the_rope(tab)
  tab.press("r")
  expect on_air(tab) == "The Final · 3/3 | 0.00 | 12 inches left"
  expect tab.stored(:local, "championship") is none
}

fn first_five_seconds(tab: BrowserTab) -> Text {
  set_off(tab)
  lead(tab, 240)
  wait(5s)
  text_of(tab, ".graphics")
}

test "until it's decided, R or a reload runs the same race again, and then it counts" {
  set_time_limit(3m)
  tab = open_after([in_order])
  tab.click("Continue")
  seen = first_five_seconds(tab)
  expect on_air(tab) == "The Wet · 2/3 | 5.00 | 27 inches left"
  tab.press("r")
  expect first_five_seconds(tab) == seen
  tab.reload()
  tab.click("Continue")
  expect first_five_seconds(tab) == seen

  tab.press("r")
  set_off(tab)
  lose_the_rope(tab)
  tab.reload()
  expect tab.is_visible("Next up: The Final.")
  tab.click("Continue")
  expect on_air(tab) == "The Final · 3/3 | 0.00 | 12 inches left"
}

test "progress that's missing or breaks the rules isn't offered, and the rest of the title card stands" {
  tab = open_page()
  tab.store(:local, "record-book", `{"best_milliseconds":19214}`)
  tab.reload()
  expect text_of(tab, ".best, .titles") == "Your best is 19.214 seconds. | No titles yet."
  for (progress, is_fair) in [
    (stored([in_order]), true),
    (stored([in_order, in_order, in_order, in_order]), false),
    (stored([in_order], inches: 40), false),
    (stored([in_order], wet_patch: 300), false),
  ] {
    tab.store(:local, "championship", stored_season(progress))
    tab.reload()
    expect tab.is_visible("Continue") == is_fair and tab.is_visible("Race for the title") != is_fair
    expect text_of(tab, ".best") == "Your best is 19.214 seconds."
  }
}

fn my_row(tab: BrowserTab) -> Text { text_of(tab, ".points tr:has(.player) td:nth-child(n + 3)") }

fn lead_and_see_the_result(tab: BrowserTab) {
  set_off(tab)
  lead_in_small_steps(tab, 0, 20)
  expect not tab.screen().lower_ascii().contains("champions")
  wait(3s)
  tab.click("Result")
}

test "a race that's decided counts through a reload, and not again in a tab that then wins it" {
  set_time_limit(4m)
  first = open_after([in_order])
  second = open_page()
  second.click("Continue")
  first.click("Continue")
  set_off(first)
  lose_the_rope(first)
  expect text_of(first, ".bug, .banner") == "Live | Loose goat!"
  first.reload()

  lead_and_see_the_result(second)
  expect text_of(second, "dialog h2") == "First place" and second.is_visible(css(".uncounted"))
  expect my_row(second) == "5 | 0 | – | 5 | 12 in"
  second.close()

  first.click("Continue")
  set_off(first)
  lose_the_rope(first, until: :result)
  expect first.has_text(css("dialog .eyebrow"), "The Final") and first.count(css(".uncounted")) == 0
  expect my_row(first) == "5 | 0 | 0 | 5"
  expect first.texts(css(".points td:nth-child(4)")).sorted() == ["0", "2", "3", "5"]
}

test "two tabs that decide one Final at the same moment win one title between them" {
  set_time_limit(2m)
  tabs = [open_after([[1, 0, 0, 0], [1, 0, 0, 0]]), open_page()]
  for tab in tabs { tab.click("Continue") }
  wait(500ms)
  for tab in tabs { lead(tab, 70) }
  wait(2.25s)
  for tab in tabs { lead(tab, 550) }
  wait(6s)
  for tab in tabs { tab.click("Result") }
  expect text_of(tabs[0], ".points tbody tr") == text_of(tabs[1], ".points tbody tr")
    and tabs.sum(tab => tab.count(css(".uncounted"))) == 1
  tabs[0].reload()
  expect text_of(tabs[0], ".titles") == "You have 1 title."
}

test "a race from a championship that was started over elsewhere doesn't count in the new one" {
  tab = open_after([])
  tab.click("Continue")
  tab.store(:local, "championship", stored_season(stored([], seed: 8)), is_heard: false)
  set_off(tab)
  lose_the_rope(tab, until: :result)
  expect tab.is_visible(css(".uncounted")) and tab.count(css(".points")) == 0
  tab.click(css("dialog .go"))
  expect text_of(tab, ".order h2") == "The Opener · 1/3"
}

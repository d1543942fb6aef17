import test_tabs { BrowserTab, css, wait }
import ./helpers {
  lead, lead_in_small_steps, lose_the_rope, open_after, open_page, set_off, text_of,
}
import ./rules/championship_helpers { in_order, stored, stored_season }

with test_tabs

fn table_of(tab: BrowserTab) -> List<Text> { tab.texts(css(".points tbody tr")) }

fn my_row(tab: BrowserTab) -> Text { text_of(tab, ".points tr:has(.player) td:nth-child(n + 3)") }

fn lead_and_see_the_result(tab: BrowserTab) {
  set_off(tab)
  lead_in_small_steps(tab, 0, 20)
  expect not tab.screen().lower_ascii().contains("champions")
  wait(3s)
  tab.click("Result")
}

test "a result shows the points by race, the totals and everyone's next rope" {
  tab = open_after([in_order], inches: 20)
  tab.click("Continue")
  set_off(tab)
  lose_the_rope(tab, until: :result)
  expect text_of(tab, ".points th") == "Pos | Goat | Opener | Wet | Final | Total | Next rope"
  expect text_of(tab, ".placings tbody strong")
    == "Ate the Evidence | No Behaviour | Just Now | Madam Speaker"
  expect table_of(tab) == [
    "1 4 Ate the Evidence 1 5 – 6 19 in",
    "2 1 Madam Speaker 5 0 – 5 12 in",
    "2 2 Just Now 3 2 – 5 20 in",
    "2 3 No Behaviour 2 3 – 5 20 in",
  ]
  expect tab.count(css(".champions")) == 0
}

test "the last result celebrates the champions, and only my own title is counted, once" {
  set_time_limit(2m)
  (earlier, champions, titles) = each(
    ([1, 0, 0, 0], "Madam Speaker and Kerwin Baptiste", "You have 1 title."),
    ([0, 0, 1, 0], "No Behaviour and Dexter Sandy", "No titles yet."),
  )
  tab = open_after([earlier, earlier])
  tab.click("Continue")
  set_off(tab)
  lose_the_rope(tab, until: :result)
  expect tab.has_text(css(".champions"), "{champions} are Easter champions")
  tab.click("Title card")
  expect text_of(tab, ".titles") == titles
  tab.reload()
  expect text_of(tab, ".titles") == titles and tab.is_visible("Race for the title")
}

test "a race that's decided counts through a reload, and not again in a tab that then wins it" {
  set_time_limit(4m)
  first = open_after([in_order])
  second = open_page()
  second.click("Continue")
  first.click("Continue")
  set_off(first)
  lose_the_rope(first)
  expect text_of(first, ".bug, .banner") == "Live | Loose goat!"
  first.reload()

  lead_and_see_the_result(second)
  expect text_of(second, "dialog h2") == "First place" and second.is_visible(css(".uncounted"))
  expect my_row(second) == "5 | 0 | – | 5 | 12 in"
  second.close()

  first.click("Continue")
  set_off(first)
  lose_the_rope(first, until: :result)
  expect first.has_text(css("dialog .eyebrow"), "The Final") and first.count(css(".uncounted")) == 0
  expect my_row(first) == "5 | 0 | 0 | 5"
  expect first.texts(css(".points td:nth-child(4)")).sorted() == ["0", "2", "3", "5"]
}

test "two tabs that decide one Final at the same moment win one title between them" {
  set_time_limit(2m)
  tabs = [open_after([[1, 0, 0, 0], [1, 0, 0, 0]]), open_page()]
  for tab in tabs { tab.click("Continue") }
  wait(500ms)
  for tab in tabs { lead(tab, 70) }
  wait(2.25s)
  for tab in tabs { lead(tab, 550) }
  wait(6s)
  for tab in tabs { tab.click("Result") }
  expect table_of(tabs[0]) == table_of(tabs[1])
    and tabs.sum(tab => tab.count(css(".uncounted"))) == 1
  tabs[0].reload()
  expect text_of(tabs[0], ".titles") == "You have 1 title."
}

test "a race from a championship that was started over elsewhere doesn't count in the new one" {
  tab = open_after([])
  tab.click("Continue")
  tab.store(:local, "championship", stored_season(stored([], seed: 8)), is_heard: false)
  set_off(tab)
  lose_the_rope(tab, until: :result)
  expect tab.is_visible(css(".uncounted")) and tab.count(css(".points")) == 0
  tab.click(css("dialog .go"))
  expect text_of(tab, ".order h2") == "The Opener · 1/3"
}

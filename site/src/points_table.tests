import test_tabs { css }
import ./helpers { lose_the_rope, open_after, set_off, text_of }
import ./rules/championship_helpers { in_order }

with test_tabs

test "a result shows the points by race, the totals and everyone's next rope" {
  tab = open_after([in_order], inches: 20)
  tab.click("Continue")
  set_off(tab)
  lose_the_rope(tab, until: :result)
  expect text_of(tab, ".points th") == "Pos | Goat | Opener | Wet | Final | Total | Next rope"
  expect text_of(tab, ".placings tbody strong")
    == "Ate the Evidence | No Behaviour | Just Now | Madam Speaker"
  expect tab.texts(css(".points tbody tr")) == [
    "1 4 Ate the Evidence 1 5 – 6 19 in",
    "2 1 Madam Speaker 5 0 – 5 12 in",
    "2 2 Just Now 3 2 – 5 20 in",
    "2 3 No Behaviour 2 3 – 5 20 in",
  ]
  expect tab.count(css(".champions")) == 0
}

test "the last result celebrates the champions, and only my own title is counted, once" {
  set_time_limit(2m)
  (earlier, champions, titles) = each(
    ([1, 0, 0, 0], "Madam Speaker and Kerwin Baptiste", "You have 1 title."),
    ([0, 0, 1, 0], "No Behaviour and Dexter Sandy", "No titles yet."),
  )
  tab = open_after([earlier, earlier])
  tab.click("Continue")
  set_off(tab)
  lose_the_rope(tab, until: :result)
  expect tab.has_text(css(".champions"), "{champions} are Easter champions")
  tab.click("Title card")
  expect text_of(tab, ".titles") == titles
  tab.reload()
  expect text_of(tab, ".titles") == titles and tab.is_visible("Race for the title")
}

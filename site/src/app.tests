import test_tabs { wait }
import ./helpers { lose_the_rope, open_page, start_race, text_of }

with test_tabs

test "nothing that someone presses breaks the page" {
  set_time_limit(2m)
  tab = start_race()
  lose_the_rope(tab, until: :replay)
  tab.run_random_steps(30)
}

test "the first race in README.md runs as it's shown" {
  set_time_limit(2m)
  tab = open_page()
  tab.press("enter")
  tab.key_down("right")
  wait(5.25s)
  expect text_of(tab, "[role=timer]") == "3.00"
  tab.key_up("right")
  wait(20s)
  expect text_of(tab, "[role=timer], .inches") == "22.526 | 36 inches left"
  wait(3s)
  expect tab.is_visible("Race again")
}

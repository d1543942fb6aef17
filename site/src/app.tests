import test_tabs
import ./helpers { lose_the_rope, start_race }

with test_tabs

test "nothing that someone presses breaks the page" {
  set_time_limit(2m)
  tab = start_race()
  lose_the_rope(tab, until: :replay)
  tab.run_random_steps(30)
}

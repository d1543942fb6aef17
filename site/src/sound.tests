import test_tabs
import ./helpers { lose_the_rope, start_race }

with test_tabs

test "the sound is off until it's asked for, and a race runs with it on" {
  tab = start_race()
  expect tab.attribute("Sound", "aria-pressed") == "false"
  tab.press("m")
  expect tab.attribute("Sound", "aria-pressed") == "true"
  lose_the_rope(tab, until: :replay)
}

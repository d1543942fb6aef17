import test_tabs { css, wait }
import ./helpers { lead, lose_the_rope, open_page, start_race, text_of }

with test_tabs

test "leaving the tab pauses the race, and lets go of the keys" {
  tab = start_race()
  tab.key_down("right")
  wait(1s)
  tab.hide()
  tab.show()
  tab.click("Resume")
  lead(tab, 140)
  wait(8s)
  expect text_of(tab, ".speed") == "10.9 mph"
}

test "the marks wait while I'm away, and the ring or a key starts the countdown once I'm back" {
  tab = open_page()
  tab.click("Go to the start")
  tab.hide()
  wait(1m)
  tab.show()
  expect text_of(tab, "dialog, [role=timer], .count") == "0.00"
  if each(true, false) { lead(tab, 70) } else { tab.press("right") }
  expect tab.texts(css(".count")) == ["3"]
}

test "leaving the tab once the race is decided doesn't hold up the replay" {
  tab = start_race()
  lose_the_rope(tab)
  tab.hide()
  tab.show()
  wait(4s)
  expect tab.is_visible("Race again")
}

// A pause holds the race, and its end is never a snatch.
import test_tabs { css, wait }
import ./helpers { lead, lead_in_small_steps, open_page, picture, ring_color, start_race, text_of }

with test_tabs

test "a pause holds the race until the pointer is back where it was" {
  tab = start_race()
  lead(tab, 150)
  wait(1s)
  tab.press("p")
  clock = text_of(tab, "[role=timer]")
  wait(2s)
  tab.click("Resume")
  lead(tab, 70)
  wait(3s)
  expect text_of(tab, "[role=timer]") == clock
  lead(tab, 150)
  wait(3.25s)
  expect (clock, text_of(tab, "[role=timer]")) == ("1.00", "2.00")
}

test "P ends a pause, and the clock waits for the ring and the countdown" {
  tab = start_race()
  lead(tab, 150)
  wait(1s)
  tab.press("p")
  expect tab.is_visible("Resume")
  tab.press("p")
  expect not tab.is_visible("Resume")
  wait(3s)
  lead(tab, 151)
  wait(2s)
  expect text_of(tab, "[role=timer]") == "1.00"
  wait(1.25s)
  expect text_of(tab, "[role=timer]") == "2.00"
}

test "a pause in the countdown holds, though the hand on the mouse twitches" {
  tab = open_page()
  tab.click("Go to the start")
  lead(tab, 70)
  wait(500ms)
  tab.press("p")

  // A test has to name what's under the pointer, which is the picture unless a dialog covers it.
  under = if tab.is_visible(css("dialog")) { css("dialog") } else { picture }
  corner = tab.bounding_box(under)
  tab.point_at(under, 611.0 - corner.x, 442.0 - corner.y)
  wait(3s)
  expect text_of(tab, "[role=timer]") == "0.00"
  tab.click("Resume")
  lead(tab, 70)
  wait(3.25s)
  expect text_of(tab, "[role=timer]") == "1.00"
}

test "holding still inside the ring after a pause costs no rope, even off its center" {
  set_time_limit(2m)
  tab = start_race()
  lead_in_small_steps(tab, 0, 8)
  wait(1s)
  tab.press("p")
  tab.click("Resume")
  lead(tab, 332 + 40)
  wait(5s)
  expect text_of(tab, "[role=timer], .inches") == "11.75 | 36 inches left"

  // By now she's following the pointer itself again.
  wait(1.5s)
  expect ring_color(tab, 332 + 40) == (255, 207, 31)
}

test "a pointer that only passes over the ring doesn't restart the race" {
  tab = start_race()
  wait(1s)
  tab.press("p")
  tab.click("Resume")
  lead(tab, 70)
  lead(tab, 500)
  wait(5s)
  expect text_of(tab, "[role=timer], .inches") == "1.00 | 36 inches left"
}

test "however a pause is ended, a pointer that's far ahead doesn't snatch" {
  set_time_limit(2m)
  tab = start_race()
  wait(1s)
  tab.press("p")
  tab.press(each("p", "escape", "enter"))
  lead(tab, 550)
  wait(3s)
  expect text_of(tab, "dialog, [role=timer], .inches") == "1.00 | 36 inches left"
  tab.press("up")
  wait(3.25s)
  expect text_of(tab, "[role=timer], .inches") == "2.00 | 36 inches left"
}

test "on a phone, a thumb that's put back low on the grass ends a pause" {
  tab = open_page()
  tab.resize(390, 800)
  tab.tap("Go to the start")
  tab.finger_down(picture, 216.0, 512.0)
  tab.finger_move(picture, 216.0, 680.0)
  wait(3s)
  tab.finger_up()
  tab.tap("Pause")
  tab.tap("Resume")
  tab.finger_down(picture, 216.0, 680.0)
  expect tab.texts(css(".count")) == ["3"]
}

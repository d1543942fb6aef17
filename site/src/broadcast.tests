import test_tabs { BrowserTab, css, wait }
import ./helpers { lead, open_page, start_race, text_of }

with test_tabs

test "the countdown waits for the pointer to reach its mark" {
  tab = open_page()
  tab.click("Go to the start")
  lead(tab, 400)
  wait(3s)
  expect tab.count(css(".count")) == 0
  lead(tab, 70)
  expect tab.texts(css(".count")) == ["3"]
  wait(1s)
  expect tab.texts(css(".count")) == ["2"]
  wait(1.25s)
  expect tab.count(css(".count")) == 0
}

fn clock_and_verdict(tab: BrowserTab) -> Text {
  text_of(tab, ".bug, [role=timer], .time-left, .banner")
}

test "the stewards' last ten seconds are counted, and then Out of time is shown for three" {
  set_time_limit(3m)
  tab = start_race()
  wait(34.5s)
  expect clock_and_verdict(tab) == "Live | 34.50"
  wait(1s)
  expect clock_and_verdict(tab) == "Live | 35.50 | 10 seconds left"
  expect tab.has_text(css(".caption"), "has found the camera")
  wait(9s)
  expect clock_and_verdict(tab) == "Live | 44.50 | 1 second left"
  wait(500ms)
  expect clock_and_verdict(tab) == "Live | 45.00 | Out of time"
  expect tab.has_text(css(".caption"), "The stewards have called time")

  // Nothing can pause these seconds.
  wait(1s)
  tab.press("p")
  tab.hide()
  tab.show()
  expect clock_and_verdict(tab) == "Live | 45.00 | Out of time" and tab.is_disabled("Pause")
  wait(1.75s)
  expect clock_and_verdict(tab) == "Live | 45.00 | Out of time"
  wait(250ms)
  expect clock_and_verdict(tab) == "Replay | 0.00"
  wait(1s)
  expect clock_and_verdict(tab) == "Replay | 0.25"

  tab.click("The stewards")
  expect tab.has_text(css(".analysis"), "The stewards’ 45 seconds are up")
  expect tab.stored(:local, "record-book") is none
}

test "a pair who are just short at 45.00 get no place and no best time" {
  set_time_limit(3m)
  tab = start_race()
  lead(tab, 130)
  wait(47.75s)
  expect clock_and_verdict(tab) == "Live | 45.00 | Out of time"
    and text_of(tab, ".player .gap") == "+0.6 yd"
  wait(250ms)
  tab.click("Result")
  expect text_of(tab, "dialog h2, tbody tr:last-child, .best")
    == "Out of time | – 1 Madam Speaker Kerwin Baptiste Out of time 35 in"
  expect tab.stored(:local, "record-book") is none
}

test "a pair who are just in time lose the warning at the line, and are never out of time" {
  set_time_limit(3m)
  tab = start_race()
  lead(tab, 131)
  wait(44.75s)
  expect clock_and_verdict(tab) == "Live | 44.75 | 1 second left"
  for _ in 0..12 {
    wait(250ms)
    expect clock_and_verdict(tab) == "Live | 44.776 | Fourth place"
  }

  wait(250ms)
  tab.click("Result")
  expect text_of(tab, "dialog h2, .best") == "Fourth place | Your best is 44.776 seconds."
}

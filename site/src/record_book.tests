import test_tabs { BrowserTab, wait }
import ./helpers { lead, lead_smoothly, open_page, text_of }

with test_tabs

fn open_with_best(milliseconds: Int) -> BrowserTab {
  tab = open_page()
  tab.store(:local, "record-book", "\{\"best_milliseconds\":{milliseconds}}")
  tab.reload()
  tab
}

test "a stored best counts only from 10 to 45 seconds, and otherwise the next finish replaces it" {
  set_time_limit(3m)
  (stored, before, after) = each(
    (-5, "", "19.214"),
    (0, "", "19.214"),
    (9_999, "", "19.214"),
    (45_001, "", "19.214"),
    (10_000, "Your best is 10.000 seconds.", "10.000"),
    (45_000, "Your best is 45.000 seconds.", "19.214"),
  )
  tab = open_with_best(stored)
  expect text_of(tab, ".best") == before
  tab.click("Go to the start")
  wait(500ms)
  lead(tab, 70)
  wait(2.25s)
  lead_smoothly(tab, 20)
  wait(2.5s)
  tab.click("Result")
  expect text_of(tab, ".best") == "Your best is {after} seconds."
  tab.reload()
  expect text_of(tab, ".best") == "Your best is {after} seconds."
}

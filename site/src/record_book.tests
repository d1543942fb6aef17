import test_tabs { BrowserTab, becomes_true, css, wait }
import ./helpers {
  book_of, lead, lead_in_small_steps, open_after, open_with_book, set_off, smooth_run, start_race,
  text_of,
}
import ./rules/championship_helpers { in_order }

with test_tabs

fn open_with_best(milliseconds: Int) -> BrowserTab {
  open_with_book("\{\"best_milliseconds\":{milliseconds}}")
}

test "a stored best counts only from 10 to 45 seconds, and otherwise the next finish replaces it" {
  set_time_limit(3m)
  (stored, before, after) = each(
    (-5, "", "19.214"),
    (0, "", "19.214"),
    (9_999, "", "19.214"),
    (45_001, "", "19.214"),
    (10_000, "Your best is 10.000 seconds.", "10.000"),
    (45_000, "Your best is 45.000 seconds.", "19.214"),
  )
  tab = open_with_best(stored)
  expect text_of(tab, ".best") == before
  tab.click("Go to the start")
  set_off(tab)
  lead_in_small_steps(tab, 0, 20)
  wait(2.5s)
  tab.click("Result")
  expect text_of(tab, ".best") == "Your best is {after} seconds."
  tab.reload()
  expect text_of(tab, ".best") == "Your best is {after} seconds."
}

test "a new best is saved with its own run, and an equal time leaves the earlier one" {
  set_time_limit(3m)

  // This stands for another race of 19.214, which was a micrometer ahead after the first tick.
  var earlier = smooth_run()
  earlier[1] += 1
  (old_best, kept) = each((19_214, earlier), (19_215, smooth_run()))
  tab = start_race()

  // It's another tab's best, and this one finds out only as it saves.
  tab.store(:local, "record-book", book_of(old_best, earlier), is_heard: false)
  lead_in_small_steps(tab, 0, 20)
  expect tab.stored(:local, "record-book") == book_of(19_214, kept)
}

test "a best whose run can't be read is still the best, and a slower finish doesn't replace it" {
  set_time_limit(2m)
  for run in [`"far"`, `null`, `[0,1.5]`, `[0,99999999999999999999]`, `{"0":0}`] {
    expect from_stored("\{\"run\":{run},\"best_milliseconds\":18000}")?.best() == 18_000
  }

  stored = `{"best_milliseconds":18000,"run":[0,"far"]}`
  tab = open_with_book(stored)
  expect text_of(tab, ".best") == "Your best is 18.000 seconds."
  tab.click("Go to the start")
  set_off(tab)
  lead_in_small_steps(tab, 0, 20)
  expect text_of(tab, "[role=timer]") == "19.214" and tab.stored(:local, "record-book") == stored
}

test "a win is kept as a best time only if it is one" {
  set_time_limit(3m)
  (old_best, kept) = each((17_001, "17.001"), (25_000, "19.214"))
  tab = start_race()
  tab.store(:local, "record-book", "\{\"best_milliseconds\":{old_best}}")
  lead_in_small_steps(tab, 0, 20)
  expect text_of(tab, "[role=timer], .banner") == "19.214 | Champions!"
  tab.reload()
  expect text_of(tab, ".best") == "Your best is {kept} seconds."
}

test "a better time from another tab is kept, even if this one hasn't heard of it" {
  set_time_limit(2m)
  tab = start_race()
  tab.store(:local, "record-book", `{"best_milliseconds":17001}`, is_heard: false)
  lead_in_small_steps(tab, 0, 20)
  expect tab.is_visible("Champions!")
  tab.reload()
  expect text_of(tab, ".best") == "Your best is 17.001 seconds."
}

test "a goat who crosses the line without her jockey saves nothing" {
  set_time_limit(2m)
  tab = start_race()
  lead_in_small_steps(tab, 0, 15)
  lead(tab, 550)
  expect becomes_true(6s, () => tab.has_text(css(".caption"), "it doesn’t count"))
  wait(3s)
  tab.click("Result")
  expect text_of(tab, "dialog h2") == "Loose goat!" and tab.stored(:local, "record-book") is none
}

test "a finish that can't be saved still gets its replay and its result" {
  set_time_limit(2m)
  tab = start_race()
  tab.set_storage_full(true)
  lead_in_small_steps(tab, 0, 22)
  tab.click("Result")
  expect text_of(tab, "dialog h2") == "Champions!" and tab.stored(:local, "record-book") is none
}

test "the Opener can set a best time, and a race with soft ground can't" {
  set_time_limit(3m)
  (races, time, kept) = each((0, "19.214", "19.214"), (1, "19.401", "30.000"))
  tab = open_after([in_order][..races])
  tab.store(:local, "record-book", `{"best_milliseconds":30000}`)
  tab.click("Continue")
  set_off(tab)
  lead_in_small_steps(tab, 0, 20)
  expect text_of(tab, "[role=timer]") == time
  tab.reload()
  expect text_of(tab, ".best") == "Your best is {kept} seconds."
}

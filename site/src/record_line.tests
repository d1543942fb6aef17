// The record line on the page.
import test_tabs { BrowserTab, TestColor, css, wait }
import ./helpers {
  book_of, lead, lead_in_small_steps, lose_the_rope, open_after, open_page, open_with_book, phones,
  picture, set_off, smooth_run, text_of,
}
import ./rules/course { finish_line }
import ./rules/tape_helpers { in_small_steps }
import ./rules/units { in_meters, yard }

with test_tabs

const cyan = TestColor { r: 0, g: 240, b: 255, a: 255 }

fn is_line(tab: BrowserTab, x: Int, y: Int) -> Bool {
  tab.color_at(picture, F64(x) + 0.5, F64(y) + 0.5) == cyan
}

// How many centimeters ahead of her nose the live camera shows the line. The row just below her
// shadow has 103.2 pixels to the meter, and the middle of the picture is 10 centimeters ahead.
fn line_ahead(tab: BrowserTab) -> F64? {
  found = try List.filled_by(157, i => 7 * i).first_where(x => is_line(tab, x, 548))
  row = List.filled_by(25, i => found - 12 + i).filter(x => is_line(tab, x, 548))
  (F64(row.sum()) / F64(row.size) + 0.5 - 550.0) / 1.032 + 10.0
}

fn expect_line_ahead(tab: BrowserTab, centimeters: F64) {
  expect line_ahead(tab) is some(found) and found.is_near(centimeters, 2.0)
}

// The canvas names the line while it's on the course, even if that's out of the picture.
fn label(tab: BrowserTab) -> Text { tab.name_of(picture).cut_text("marked ").1 else "" }

fn gap(tab: BrowserTab) -> Text { text_of(tab, ".to-best") }

fn expect_neither(tab: BrowserTab) {
  expect label(tab) == "" and line_ahead(tab) is none and gap(tab) == ""
}

fn start_with(book: Str, button: Str = "Go to the start") -> BrowserTab {
  tab = open_with_book(book)
  tab.click(button)
  set_off(tab)
  tab
}

fn smooth_book() -> Text { book_of(19_214, smooth_run()) }

fn wind_to(tab: BrowserTab, tick: Int) {
  tab.type("Time", "{tick}")
  wait(250ms)
}

test "a first race has no line, even in its replay, and the same race again is level with it" {
  set_time_limit(4m)
  tab = open_page()
  tab.click("Go to the start")
  set_off(tab)
  for (from, to) in [(0, 5), (5, 15)] {
    lead_in_small_steps(tab, from, to)
    expect_neither(tab)
  }

  lead_in_small_steps(tab, 15, 23)
  wind_to(tab, 1000)
  expect_neither(tab)
  expect tab.stored(:local, "record-book") == smooth_book()

  tab.reload()
  tab.click("Go to the start")
  set_off(tab)
  for (from, to) in [(0, 5), (5, 10), (10, 19)] {
    lead_in_small_steps(tab, from, to)
    expect label(tab) == "Best 19.214" and gap(tab) == "Level with your best"
    expect_line_ahead(tab, 0.0)
  }

  // Between two ticks, she moves seven centimeters in this time.
  wait(5ms)
  expect_line_ahead(tab, 0.0)
  wait(245ms)
  expect text_of(tab, "[role=timer]") == "19.214"
  expect_neither(tab)
}

fn expect_the_gaps_of_a_lead_of_240(tab: BrowserTab) {
  lead(tab, 240)
  for (time, expected) in [
    (2s, "2.00 | 5.3 yd up on your best"),
    (3s, "5.00 | 7.8 yd up on your best"),
    (5s, "10.00 | 4.9 yd down on your best"),
    (8s, "18.00 | 45.0 yd down on your best"),
  ] {
    wait(time)
    expect text_of(tab, "[role=timer], .to-best") == expected and label(tab) == "Best 19.214"
  }

  wait(2s)
  expect_neither(tab)
  wait(5s)
  expect text_of(tab, "[role=timer]") == "24.879"
}

test "a lead of 240 is up and then down, and leaves the best and its run as they were" {
  set_time_limit(2m)
  tab = start_with(smooth_book())
  expect_the_gaps_of_a_lead_of_240(tab)
  expect tab.stored(:local, "record-book") == smooth_book()
}

test "a shorter lead has the line ahead of her, and it stands still in a pause" {
  set_time_limit(3m)
  tab = start_with(smooth_book())
  lead_in_small_steps(tab, 0, 3, less: 10)
  expect_line_ahead(tab, 85.0)
  tab.press("p")
  wait(5s)
  expect_line_ahead(tab, 85.0)
  expect gap(tab) == "0.9 yd down on your best"
  tab.click("Resume")
  set_off(tab, ring: in_small_steps(299) - 10)
  lead_in_small_steps(tab, 3, 10, less: 10)
  expect_line_ahead(tab, 281.0)
  expect gap(tab) == "3.1 yd down on your best"
  lead_in_small_steps(tab, 10, 20, less: 10)
  expect text_of(tab, "[role=timer]") == "19.643"
  wait(3s)
  wind_to(tab, 1000)
  expect_line_ahead(tab, 281.0)
  expect gap(tab) == "3.1 yd down on your best"
}

test "the gap goes when the rope does, the line runs on, and nothing is saved" {
  set_time_limit(2m)
  tab = start_with(smooth_book())
  lead(tab, 550)
  for _ in 0..16 {
    wait(250ms)
    expect (gap(tab) == "") == (text_of(tab, ".rope-state") == "Gone")
    expect label(tab) == "Best 19.214"
  }

  expect tab.is_visible("Loose goat!")
  wait(2s)
  expect tab.is_visible("Race again") and tab.stored(:local, "record-book") == smooth_book()
}

test "the Opener has the line and the gap, and the Wet and the Final have neither" {
  set_time_limit(3m)
  tab = start_with(smooth_book(), button: "Race for the title")
  expect_the_gaps_of_a_lead_of_240(tab)
  for title in ["The Wet · 2/3", "The Final · 3/3"] {
    tab.press("r")
    set_off(tab)
    lead(tab, 240)
    wait(500ms)
    expect text_of(tab, ".order h2") == title
    expect_neither(tab)
    lose_the_rope(tab)
  }
}

test "a best with no run, a backward one or another race's has a line at an even pace" {
  set_time_limit(4m)

  // This one does finish in 20.000, so its step back is all that's wrong with it.
  var backward = List.filled_by(2001, tick => finish_line * tick * tick / 4_000_000)
  backward[700] = 0
  tab = open_with_book(
    each(`{"best_milliseconds":20000}`, book_of(20_000, backward), book_of(20_000, smooth_run()))
  )
  expect text_of(tab, ".best") == "Your best is 20.000 seconds."
  tab.click("Go to the start")
  set_off(tab)
  for (from, to, expected) in [
    (0, 10, "21.3 yd down"), (10, 15, "7.3 yd down"), (15, 18, "4.0 yd up"),
  ] {
    lead_in_small_steps(tab, from, to)
    expect gap(tab) == "{expected} on your best" and label(tab) == "Best 20.000"
  }

  expect_line_ahead(tab, 100.0 * in_meters(18 * 11 * yard - smooth_run()[1800]))
}

test "the line changes no runner, time, place or points" {
  set_time_limit(3m)
  results = [`{}`, smooth_book()].map(book => {
    tab = open_after([])
    tab.store(:local, "record-book", book)
    tab.click("Continue")
    set_off(tab)
    lead(tab, 240)
    wait(28s)
    tab.click("Result")
    seen = (text_of(tab, "tbody tr"), tab.stored(:local, "championship"))
    tab.close()
    seen
  })

  expect results[0] == results[1] and results[0].0.contains("24.879")
}

test "on a phone, either way up, the gap is whole, under the clock and clear of every panel" {
  set_time_limit(3m)

  // A dawdle against this best has the longest gap, along with the stewards' count.
  tab = start_with(`{"best_milliseconds":40000}`)
  lead(tab, 0)
  wait(36s)
  for (width, height) in phones {
    tab.resize(width, height)
    expect text_of(tab, ".time-left, .to-best") == "9 seconds left | 198.0 yd down on your best"
    (clock, box) = (tab.bounding_box(css(".clock")), tab.bounding_box(css(".to-best")))
    expect box.x == clock.x and box.y > clock.y and box.x + box.width <= F64(width)
    expect not tab.bounding_boxes(css(".panel")).any(panel => panel.overlaps(box))
    expect not tab.overflows_horizontally(css(".to-best"))
    expect tab.bounding_box(css(".to-best strong")).height >= 16.0
  }
}

test "the line crosses all four lanes and lies under the runners, but not behind the title card" {
  tab = open_with_book(smooth_book())
  tab.click("Go to the start")
  wait(500ms)
  expect is_line(tab, 544, 332) and is_line(tab, 542, 395) and is_line(tab, 540, 548)

  // These four points are all on the line, but her hind leg and number 2's flank cover two.
  set_off(tab)
  lead(tab, 240)
  wait(1s)
  expect is_line(tab, 378, 545) and is_line(tab, 415, 430)
  expect not is_line(tab, 399, 480) and not is_line(tab, 426, 395)
  tab.press("p")
  tab.click("Title card")
  wait(250ms)
  expect_neither(tab)
}

test "the replay of a new best shows the line that it beat, and the next race has the new one" {
  set_time_limit(3m)
  tab = start_with(`{"best_milliseconds":20000}`)
  lead_in_small_steps(tab, 0, 17)
  seen = line_ahead(tab) else panic("she's about to pass it")
  said = gap(tab)
  lead_in_small_steps(tab, 17, 23)
  expect tab.stored(:local, "record-book") == smooth_book()
  wind_to(tab, 1700)
  expect label(tab) == "Best 20.000" and gap(tab) == said
  expect_line_ahead(tab, seen)

  // She has finished, and the line hasn't.
  wind_to(tab, 1930)
  expect label(tab) == "Best 20.000" and gap(tab) == ""
  tab.click("Race again")
  expect label(tab) == "Best 19.214"
}

test "the line of another tab's best waits for the next start" {
  tab = start_with(smooth_book())
  tab.store(:local, "record-book", `{"best_milliseconds":18000}`)
  lead_in_small_steps(tab, 0, 1)
  expect label(tab) == "Best 19.214"
  expect_line_ahead(tab, 0.0)
  tab.press("r")
  expect label(tab) == "Best 18.000"
}

// The label is a much wider band of the line's color than the line is.
fn expect_label_above(tab: BrowserTab, panel: Str) {
  (middle, floor) = (tab.bounding_box(picture).width / 2.0, tab.bounding_box(css(panel)).y)
  rows = List
    .filled_by(160, i => (floor - 80.0 + F64(i)).round().to_int_clamped())
    .filter(y => F64(y) < tab.bounding_box(picture).height)
    .filter(y => [-22.0, 16.0].all(aside => is_line(tab, (middle + aside).to_int_clamped(), y)))
  expect rows.size >= 2 and rows.all(y => F64(y) < floor)
}

test "on a phone on its side, the line's label is clear of the caption and of the desk" {
  set_time_limit(3m)
  tab = open_with_book(smooth_book())
  tab.click("Go to the start")
  tab.resize(568, 320)
  wait(250ms)
  expect_label_above(tab, ".caption")
  tab.resize(1100, 700)
  set_off(tab)
  lead_in_small_steps(tab, 0, 23)
  for (width, height) in [(844, 390), (568, 320)] {
    tab.resize(width, height)
    wind_to(tab, 1000)
    expect_label_above(tab, ".desk")
  }
}

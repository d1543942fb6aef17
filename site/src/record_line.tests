// The record line on the page. The numbered cases are those of its ticket.
import test_tabs { BrowserTab, TestColor, css, wait }
import ./helpers {
  book_of, lead, lead_smoothly, open_page, open_with_book, picture, set_off, smooth_run, text_of,
}
import ./rules/pointers { in_small_steps }

with test_tabs

const cyan = TestColor { r: 0, g: 240, b: 255, a: 255 }

fn is_line(tab: BrowserTab, x: Int, y: Int) -> Bool {
  tab.color_at(picture, F64(x) + 0.5, F64(y) + 0.5) == cyan
}

// How many centimeters ahead of her nose the live camera shows the line. The row just below her
// shadow has 103.2 pixels to the meter, and the middle of the picture is 10 centimeters ahead.
fn line_ahead(tab: BrowserTab) -> F64? {
  found = try List.filled_by(157, i => 7 * i).first_where(x => is_line(tab, x, 548))
  row = List.filled_by(25, i => found - 12 + i).filter(x => is_line(tab, x, 548))
  (F64(row.sum()) / F64(row.size) + 0.5 - 550.0) / 1.032 + 10.0
}

fn expect_line_ahead(tab: BrowserTab, centimeters: F64) {
  expect line_ahead(tab) is some(found) and found.is_near(centimeters, 2.0)
}

// The canvas names the line while it's on the course, even if that's out of the picture.
fn label(tab: BrowserTab) -> Text { tab.name_of(picture).cut_text("marked ").1 else "" }

fn expect_no_line(tab: BrowserTab) { expect label(tab) == "" and line_ahead(tab) is none }

fn start_with(book: Str, button: Str = "Go to the start") -> BrowserTab {
  tab = open_with_book(book)
  tab.click(button)
  set_off(tab)
  tab
}

fn smooth_book() -> Text { book_of(19_214, smooth_run()) }

// Gives the smooth lead between two times on the clock, in seconds, or some centimeters `less`.
fn lead_on(tab: BrowserTab, from: Int, to: Int, less: Int = 0) {
  for tick in 100 * from..100 * to by 50 {
    lead(tab, in_small_steps(tick) - less)
    wait(500ms)
  }
}

fn wind_to(tab: BrowserTab, tick: Int) {
  tab.type("Time", "{tick}")
  wait(250ms)
}

test "1: a first race has no line, even in its replay, and the same race again is level with it" {
  set_time_limit(4m)
  tab = open_page()
  tab.click("Go to the start")
  set_off(tab)
  for (from, to) in [(0, 5), (5, 15)] {
    lead_on(tab, from, to)
    expect_no_line(tab)
  }

  lead_on(tab, 15, 23)
  wind_to(tab, 1000)
  expect_no_line(tab)
  expect tab.stored(:local, "record-book") == smooth_book()

  tab.reload()
  tab.click("Go to the start")
  set_off(tab)
  for (from, to) in [(0, 5), (5, 10), (10, 19)] {
    lead_on(tab, from, to)
    expect label(tab) == "Best 19.214"
    expect_line_ahead(tab, 0.0)
  }

  // Between two ticks, she moves seven centimeters in this time.
  wait(5ms)
  expect_line_ahead(tab, 0.0)
  wait(245ms)
  expect text_of(tab, "[role=timer]") == "19.214"
  expect_no_line(tab)
}

test "3: a shorter lead has the line ahead of her, and it stands still in a pause" {
  set_time_limit(3m)
  tab = start_with(smooth_book())
  lead_on(tab, 0, 3, less: 10)
  expect_line_ahead(tab, 85.0)
  tab.press("p")
  wait(5s)
  expect_line_ahead(tab, 85.0)
  tab.click("Resume")
  lead(tab, in_small_steps(299) - 10)
  wait(2.25s)
  lead_on(tab, 3, 10, less: 10)
  expect_line_ahead(tab, 281.0)
  lead_on(tab, 10, 20, less: 10)
  expect text_of(tab, "[role=timer]") == "19.643"
  wait(3s)
  wind_to(tab, 1000)
  expect_line_ahead(tab, 281.0)
}

test "the line crosses all four lanes and lies under the runners, but not behind the title card" {
  tab = open_with_book(smooth_book())
  tab.click("Go to the start")
  wait(500ms)
  expect is_line(tab, 544, 332) and is_line(tab, 542, 395) and is_line(tab, 540, 548)

  // These four points are all on the line, but her hind leg and number 2's flank cover two.
  set_off(tab)
  lead(tab, 240)
  wait(1s)
  expect is_line(tab, 378, 545) and is_line(tab, 415, 430)
  expect not is_line(tab, 399, 480) and not is_line(tab, 426, 395)
  tab.press("p")
  tab.click("Title card")
  wait(250ms)
  expect_no_line(tab)
}

test "the replay of a new best shows the line that it beat, and the next race has the new one" {
  set_time_limit(3m)
  tab = start_with(`{"best_milliseconds":20000}`)
  lead_smoothly(tab, 17)
  seen = line_ahead(tab) else panic("she's about to pass it")
  lead_on(tab, 17, 23)
  expect tab.stored(:local, "record-book") == smooth_book()
  wind_to(tab, 1700)
  expect label(tab) == "Best 20.000"
  expect_line_ahead(tab, seen)
  tab.click("Race again")
  expect label(tab) == "Best 19.214"
}

test "another tab's best waits for the next start" {
  tab = start_with(smooth_book())
  tab.store(:local, "record-book", `{"best_milliseconds":18000}`)
  lead_on(tab, 0, 1)
  expect label(tab) == "Best 19.214"
  expect_line_ahead(tab, 0.0)
  tab.press("r")
  expect label(tab) == "Best 18.000"
}

// The label is a much wider band of the line's color than the line is.
fn expect_label_above(tab: BrowserTab, panel: Str) {
  (middle, floor) = (tab.bounding_box(picture).width / 2.0, tab.bounding_box(css(panel)).y)
  rows = List
    .filled_by(160, i => (floor - 80.0 + F64(i)).round().to_int_clamped())
    .filter(y => F64(y) < tab.bounding_box(picture).height)
    .filter(y => [-22.0, 16.0].all(aside => is_line(tab, (middle + aside).to_int_clamped(), y)))
  expect rows.size >= 2 and rows.all(y => F64(y) < floor)
}

test "on a phone on its side, the label is clear of the caption and of the desk" {
  set_time_limit(3m)
  tab = open_with_book(smooth_book())
  tab.click("Go to the start")
  tab.resize(568, 320)
  wait(250ms)
  expect_label_above(tab, ".caption")
  tab.resize(1100, 700)
  set_off(tab)
  lead_on(tab, 0, 23)
  for (width, height) in [(844, 390), (568, 320)] {
    tab.resize(width, height)
    wind_to(tab, 1000)
    expect_label_above(tab, ".desk")
  }
}

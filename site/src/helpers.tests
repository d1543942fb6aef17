import json
import test_tabs { BrowserTab, css, open_blank_tab, wait }
import ./rules/best_run { run_on }
import ./rules/championship_helpers { in_order, stored, stored_season }
import ./rules/tape_helpers { in_small_steps, record }

pub const picture = css(".picture")

// The last two are the smallest windows that README.md allows.
pub const phones = [(844, 390), (390, 800), (568, 320), (320, 568)]

// In a window of this size a pixel is a centimeter, and the goat's nose is at (540, 442).
pub fn open_page() -> BrowserTab {
  tab = open_blank_tab()
  tab.resize(1100, 700)
  tab.visit("/")
  tab.set_frame_rate(4)
  tab
}

pub fn lead(tab: BrowserTab, centimeters: Int, height: Int = 0) {
  tab.point_at(picture, 540.0 + F64(centimeters), 442.0 - F64(height))
}

pub fn start_race() -> BrowserTab {
  tab = open_page()
  tab.click("Go to the start")
  set_off(tab)
  tab
}

// Takes the marks, and waits out the countdown.
pub fn set_off(tab: BrowserTab) {
  wait(500ms)
  lead(tab, 70)
  wait(2.25s)
}

// Opens the page with a championship under way, in which these were the places so far. Both patches
// are at 150 yards, and everyone has `inches` of rope.
pub fn open_after(races: [[Int; 4]], inches: Int = 36, titles: Int? = none) -> BrowserTab {
  tab = open_page()
  tab.store(:local, "championship", stored_season(stored(races, inches: inches), titles: titles))
  tab.reload()
  tab
}

// Madam Speaker has 10 points and the others have 4 each, with the Final to come.
pub fn open_with_two_wins(titles: Int? = none) -> BrowserTab {
  open_after([in_order, [1, 4, 3, 2]], titles: titles)
}

// The record book's text, as the page saves it.
pub fn book_of(milliseconds: Int, run: List<Int>) -> Text {
  "\{\"best_milliseconds\":{milliseconds},\"run\":{json.encode(run)}}"
}

// The run of the smooth lead, which takes 19.214 seconds.
pub fn smooth_run() -> List<Int> { run_on(record(in_small_steps)) }

pub fn open_with_book(book: Str) -> BrowserTab {
  tab = open_page()
  tab.store(:local, "record-book", book)
  tab.reload()
  tab
}

pub fn ring_color(tab: BrowserTab, centimeters: Int) -> (Int, Int, Int) {
  color = tab.color_at(picture, 541.0 + F64(centimeters), 420.0)
  (color.r, color.g, color.b)
}

pub fn text_of(tab: BrowserTab, selector: Str) -> Text { tab.texts(css(selector)).join(" | ") }

// The height that `lead_smoothly` gives at each tick, which reaches `height` after four seconds.
pub fn on_the_way_to(height: Int, tick: Int) -> Int { height * min(tick / 50, 8) / 8 }

// Draws the pointer ahead from the start of a race.
pub fn lead_smoothly(tab: BrowserTab, seconds: Int, height: Int = 0) {
  var tick = 0
  while tick < 100 * seconds {
    ticks = if tick < 400 { 50 } else { 100 }
    lead(tab, in_small_steps(tick), height: on_the_way_to(height, tick))
    wait(10ms * ticks)
    tick += ticks
  }
}

// The pointer that loses the rope is 10 pixels from the picture's edge, and its ring is given 26.
// So the replay's picture is this far left of the live one. Chromium's dithering repeats every 8
// pixels, so the two can still be compared exactly.
pub const room_for_the_ring = 16.0

// Loses the rope straight from the start, and waits for the replay to begin.
pub fn lose_the_rope(tab: BrowserTab) {
  lead(tab, 550)
  wait(6s)
  expect tab.is_visible("Race again")
}

import json
import test_tabs { BrowserTab, TestColor, becomes_true, css, open_blank_tab, wait }
import ./draw/plane { Point, xy }
import ./rules/best_run { run_on }
import ./rules/championship_helpers { in_order, stored, stored_season }
import ./rules/tape_helpers { in_small_steps, record }

pub const picture = css(".picture")

// The last two are the smallest windows that README.md allows.
pub const phones = [(844, 390), (390, 800), (568, 320), (320, 568)]

// In a window of this size a pixel is a centimeter, and the goat's nose is at (540, 442).
pub fn open_page() -> BrowserTab {
  tab = open_blank_tab()
  tab.resize(1100, 700)
  tab.visit("/")
  tab.set_frame_rate(4)
  tab
}

pub fn lead(tab: BrowserTab, centimeters: Int, height: Int = 0) {
  tab.point_at(picture, 540.0 + F64(centimeters), 442.0 - F64(height))
}

pub fn start_race() -> BrowserTab {
  tab = open_page()
  tab.click("Go to the start")
  set_off(tab)
  tab
}

// Takes the marks, where the ring is this many centimeters ahead of her, and waits out the
// countdown.
pub fn set_off(tab: BrowserTab, ring: Int = 70) {
  wait(500ms)
  lead(tab, ring)
  wait(2.25s)
}

// Opens the page with a championship under way, in which these were the places so far. Both patches
// are at 150 yards, and everyone has `inches` of rope.
pub fn open_after(races: [[Int; 4]], inches: Int = 36, titles: Int? = none) -> BrowserTab {
  tab = open_page()
  tab.store(:local, "championship", stored_season(stored(races, inches: inches), titles: titles))
  tab.reload()
  tab
}

// Madam Speaker has 10 points and the others have 4 each, with the Final to come.
pub fn open_with_two_wins(titles: Int? = none) -> BrowserTab {
  open_after([in_order, [1, 4, 3, 2]], titles: titles)
}

// The record book's text, as the page saves it.
pub fn book_of(milliseconds: Int, run: List<Int>) -> Text {
  "\{\"best_milliseconds\":{milliseconds},\"run\":{json.encode(run)}}"
}

// The run of the smooth lead, which takes 19.214 seconds.
pub fn smooth_run() -> List<Int> { run_on(record(in_small_steps)) }

pub fn open_with_book(book: Str) -> BrowserTab {
  tab = open_page()
  tab.store(:local, "record-book", book)
  tab.reload()
  tab
}

pub fn ring_color(tab: BrowserTab, centimeters: Int) -> (Int, Int, Int) {
  color = tab.color_at(picture, 541.0 + F64(centimeters), 420.0)
  (color.r, color.g, color.b)
}

pub fn text_of(tab: BrowserTab, selector: Str) -> Text { tab.texts(css(selector)).join(" | ") }

// Which race is on the air, with its clock, my inches and the heading of any card that's over it.
pub fn on_air(tab: BrowserTab) -> Text {
  text_of(tab, "dialog h2, .order h2, [role=timer], .inches")
}

// The height that `lead_in_small_steps` gives at each tick, which reaches `height` after four
// seconds.
pub fn on_the_way_to(height: Int, tick: Int) -> Int { height * min(tick / 50, 8) / 8 }

// Leads her as `in_small_steps` does, or some centimeters `less`, between two times on the clock in
// seconds.
pub fn lead_in_small_steps(tab: BrowserTab, from: Int, to: Int, less: Int = 0, height: Int = 0) {
  var tick = 100 * from
  while tick < 100 * to {
    ticks = if tick < 400 { 50 } else { 100 }
    lead(tab, in_small_steps(tick) - less, height: on_the_way_to(height, tick))
    wait(10ms * ticks)
    tick += ticks
  }
}

// The pointer that loses the rope is 10 pixels from the picture's edge, and its ring is given 26.
// So the replay's picture is this far left of the live one. Chromium's dithering repeats every 8
// pixels, so the two can still be compared exactly.
pub const room_for_the_ring = 16.0

pub type Aftermath = loose_goat | replay | result

// Snatches, and carries on until that's on the screen. "Loose goat!" is caught within a quarter of
// a second.
pub fn lose_the_rope(tab: BrowserTab, until: Aftermath = :loose_goat) {
  lead(tab, 550)
  expect becomes_true(2.5s, () => tab.is_visible("Loose goat!"))
  if until == :loose_goat { return }
  wait(3.5s)
  expect tab.is_visible(css(".desk"))
  if until == :result { tab.click("Result") }
}

// Pixels from the pair's feet, and from their legs, her face, the rivals' lanes and the crowd. All
// are clear of the chalk.
pub data Sample { feet: List<TestColor>, rest: List<TestColor> }

pub fn sample(tab: BrowserTab, shift: F64 = 0.0) -> Sample {
  feet = colors_from(tab, xy(70.5 - shift, 500.0), xy(7.0, 0.0), 60)
  legs = colors_from(tab, xy(110.5 - shift, 490.0), xy(13.0, 0.0), 30)
  face = colors_from(tab, xy(493.5 - shift, 436.0), xy(3.0, 0.0), 10)
  lanes = colors_from(tab, xy(20.5 - shift, 230.0), xy(10.0, 5.0), 30)
  crowd = colors_from(tab, xy(30.5 - shift, 260.0), xy(30.0, 0.0), 10)
  Sample { feet, rest: legs + face + lanes + crowd }
}

fn colors_from(tab: BrowserTab, first: Point, step: Point, count: Int) -> List<TestColor> {
  List.filled_by(
    count,
    i => tab.color_at(picture, first.x + step.x * F64(i), first.y + step.y * F64(i)),
  )
}

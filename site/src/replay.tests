// Most page tests have each frame fall on a whole tick. These look between the ticks, as a real
// screen does. A wait always ends with a frame, so they stop at odd numbers of milliseconds.
import test_tabs { BrowserTab, TestColor, css, wait }
import ./helpers {
  Sample, lead, lead_in_small_steps, lose_the_rope, open_after, picture, room_for_the_ring, sample,
  set_off, start_race, text_of,
}
import ./rules/figures
import ./rules/tape_helpers { in_small_steps, record }

with test_tabs

// What was on the screen this long into the race. The pixels are kept only for an instant at which
// the replay uses the live camera.
data Glimpse { milliseconds: Int, graphics: Text, pixels: Sample? }

fn glimpse(tab: BrowserTab, milliseconds: Int, is_pictured: Bool) -> Glimpse {
  pixels = if is_pictured { some(sample(tab)) } else { none }
  Glimpse { milliseconds, graphics: text_of(tab, ".graphics"), pixels }
}

// The replay runs `slowness` times slower than life at that instant, and is `shift` pixels to the
// left.
fn expect_replayed(tab: BrowserTab, seen: Glimpse, slowness: Int = 2, shift: F64 = 0.0) {
  tab.type("Time", "{seen.milliseconds / 10}")
  expect text_of(tab, ".graphics") == seen.graphics.replace("Live", "Replay")
  pixels = seen.pixels else return

  // The whole tick has their legs elsewhere, so the tape has to be played on from it.
  wait(1ms)
  expect sample(tab, shift: shift).feet != pixels.feet
  tab.click("Play")
  wait(1ms * slowness * (seen.milliseconds % 10))
  expect sample(tab, shift: shift) == pixels
}

test "at a real screen's rate, the page shows the race as the rules ran it, and replays it alike" {
  set_time_limit(2m)
  expected = record(_ => 550)
  tab = start_race()
  lead(tab, 550)
  wait(1001ms)
  tab.set_frame_rate(each(60, 144))

  // The rope is sliding, so the figures change from tick to tick.
  var glimpses = List<Glimpse>()
  for milliseconds in 1063..1500 by 62 {
    wait(62ms)
    tick = milliseconds / 10
    pair = expected.frames[tick].player()
    expect tab.texts(css("[role=timer], .inches strong, .speed")) == [
      figures.clock(tick),
      "{figures.inches_left(pair.rope)}",
      "{figures.mph(pair.jockey.speed)} mph",
    ]
    glimpses.push(glimpse(tab, milliseconds, milliseconds == 1187))
  }

  tab.set_frame_rate(4)
  lose_the_rope(tab, until: :replay)
  for seen in glimpses {
    expect_replayed(tab, seen, slowness: 4, shift: room_for_the_ring)
  }
}

// Nothing moves in the pause, or in the 2.1 seconds of countdown that follow it.
fn pause_and_resume(tab: BrowserTab, centimeters: Int, held: Glimpse) {
  tab.press("p")
  wait(1s)
  expect glimpse(tab, held.milliseconds, true) == held
  tab.click("Resume")
  lead(tab, centimeters)
  wait(2101ms)
  expect glimpse(tab, held.milliseconds, true) == held
}

test "a race with a stare, a pause and a finish is replayed as it was seen between its ticks" {
  set_time_limit(3m)
  (staring, pausing, resumed, saluting) = (5, 20, 21, 51)
  tab = start_race()
  wait(1ms)
  var glimpses = List<Glimpse>()
  for step in 1..=saluting {
    centimeters = if step <= 6 { 30 } else { min(in_small_steps(50 * (step - 7)), 320) }
    lead(tab, centimeters)
    wait(494ms)
    seen = glimpse(tab, 1 + 494 * step, [staring, pausing, resumed, saluting].has(step))
    glimpses.push(seen)
    if step == staring { expect tab.has_text(css(".caption"), "has found the camera") }
    if step == pausing { pause_and_resume(tab, centimeters, seen) }
  }

  time = text_of(tab, "[role=timer]")
  wait(3s)
  for seen in glimpses { expect_replayed(tab, seen) }

  // After all that winding, the result is still the one that was seen. It's a best time, since it's
  // the first, though it didn't win.
  tab.click("Result")
  expect text_of(tab, "tbody tr:nth-child(3)") == "3 1 Madam Speaker Kerwin Baptiste {time} 36 in"
  expect text_of(tab, ".best") == "Your best is {time} seconds."
}

// The grass just behind his feet, where the water flies.
fn spray(tab: BrowserTab) -> List<TestColor> {
  List.filled_by(90, i => tab.color_at(picture, 20.5 + 5.0 * F64(i), 524.0 + 4.0 * F64(i % 3)))
}

test "soft ground looks wet and splashes, and is replayed as it was seen" {
  set_time_limit(3m)
  tab = open_after([[1, 2, 3, 4]])
  tab.click("Continue")
  set_off(tab)
  lead_in_small_steps(tab, 0, 15)
  wait(254ms)
  (seen, splashes) = (glimpse(tab, 15_254, true), spray(tab))
  (mud, ripple) =
    (TestColor { r: 140, g: 138, b: 88, a: 255 }, TestColor { r: 189, g: 199, b: 182, a: 255 })
  expect splashes.has(mud)
    and splashes.any(color => (color.r - ripple.r).abs() + (color.b - ripple.b).abs() < 4)
  wait(7.5s)
  tab.click("The patch")
  expect tab.has_text(css(".analysis"), "Baptiste hits the soft ground with 36 inches")
  expect_replayed(tab, seen)
  expect spray(tab) == splashes
}

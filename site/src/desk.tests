import test_tabs { BrowserTab, TestColor, css, wait }
import ./helpers {
  lead, lead_in_small_steps, lose_the_rope, picture, room_for_the_ring, sample, set_off, start_race,
  text_of,
}

with test_tabs

test "the replay shows the same figures and the same picture as were live" {
  tab = start_race()
  lead(tab, 550)
  wait(1.25s)
  (figures, pixels) = (text_of(tab, ".graphics"), sample(tab))
  lose_the_rope(tab, until: :replay)
  tab.type("Time", "120")
  wait(250ms)
  expect sample(tab, shift: room_for_the_ring).feet != pixels.feet
  tab.type("Time", "125")
  wait(250ms)
  expect text_of(tab, ".graphics") == figures.replace("Live", "Replay")
  expect sample(tab, shift: room_for_the_ring) == pixels
}

test "the replay plays at a quarter speed through a highlight, and at half speed elsewhere" {
  tab = start_race()
  lose_the_rope(tab, until: :replay)
  tab.click("The break")
  wait(2s)
  tab.click("Pause")
  wait(1s)
  expect text_of(tab, "[role=timer]") == "0.50"
  tab.type("Time", "400")
  tab.press("p")
  wait(2s)
  expect text_of(tab, "[role=timer]") == "5.00"
}

test "each highlight can be called up, and the next race has its own" {
  tab = start_race()
  lead(tab, -50)
  wait(1s)
  lose_the_rope(tab, until: :replay)
  expect text_of(tab, ".highlights button")
    == "The break | The look | The snatch | The tow | The parting"
  tab.click("The snatch")
  expect tab.has_text(css(".analysis"), "it costs Baptiste 36 inches")
  tab.click("Race again")
  set_off(tab)
  lose_the_rope(tab, until: :replay)
  expect text_of(tab, ".highlights button") == "The break | The snatch | The tow | The parting"
}

fn is_yellow(tab: BrowserTab, x: F64, y: F64) -> Bool {
  tab.color_at(picture, x, y) == TestColor { r: 255, g: 242, b: 122, a: 255 }
}

fn is_red(tab: BrowserTab, x: F64, y: F64) -> Bool {
  tab.color_at(picture, x, y) == TestColor { r: 255, g: 45, b: 45, a: 255 }
}

fn is_chalked(tab: BrowserTab, x: F64, y: F64) -> Bool { is_yellow(tab, x, y) or is_red(tab, x, y) }

test "the chalk goes where the pointer went, and no further than it had gone by then" {
  tab = start_race()
  for (x, y) in [(800.0, 600.0), (1000.0, 600.0), (1000.0, 200.0)] {
    tab.point_at(picture, x, y)
    wait(500ms)
  }

  expect not is_chalked(tab, 900.0, 600.0)
  lose_the_rope(tab, until: :replay)

  // To fit between the panels, the picture shrinks to 68% about x = 550, and y = 200 moves to 228.
  // The rope is sliding at both of these moves.
  tab.type("Time", "95")
  wait(250ms)
  expect is_red(tab, 788.0, 499.0) and not is_chalked(tab, 855.0, 363.0)
  tab.type("Time", "125")
  wait(250ms)
  expect is_red(tab, 788.0, 499.0) and is_red(tab, 855.0, 363.0)
  expect not is_chalked(tab, 788.0, 492.0)
}

test "at full flight, the chalk ends inside the picture" {
  set_time_limit(2m)
  tab = start_race()
  lead_in_small_steps(tab, 0, 10)
  lose_the_rope(tab, until: :replay)
  tab.click("Full flight")
  wait(1s)

  // The pointer has only moved sideways, so its trail is a level line.
  rows = List.filled_by(40, i => 380.0 + 2.0 * F64(i))
  expect rows.any(y => is_yellow(tab, 860.0, y))
  expect not rows.any(y => is_chalked(tab, 1098.0, y))
}

test "a low trail doesn't run under the desk, nor a high one under the close-up" {
  set_time_limit(3m)
  height = each(-150, 300)
  tab = start_race()
  lead_in_small_steps(tab, 0, 20, height: height)
  wait(2.5s)
  tab.click("Full flight")
  wait(2s)
  (desk, close_up) = (tab.bounding_box(css(".desk")), tab.bounding_box(css(".close-up")))
  (top, bottom) = (close_up.y + close_up.height, desk.y)
  columns = List.filled_by(200, i => 600.0 + 2.5 * F64(i))
  expect not columns.any(x => is_chalked(tab, x, if height < 0 { bottom } else { top }))
  expect columns.any(x => is_yellow(tab, x, 450.0))
}

test "in the break, her thought leaves number 4's orange cloth showing" {
  tab = start_race()
  wait(1s)
  lose_the_rope(tab, until: :replay)
  tab.type("Time", "33")
  wait(250ms)
  row = List.filled_by(20, i => tab.color_at(picture, 530.0 + 3.0 * F64(i), 226.0))
  expect row.any(color => color.r > 240 and 100 < color.g < 150 and color.b < 60)
}

test "a slide under a still pointer leaves a red blot, and the ring is red only while it lasts" {
  set_time_limit(2m)
  tab = start_race()
  lead(tab, 240)
  wait(28s)

  // The pointer is at (780, 442), and the ring passes 17 pixels above it.
  tab.type("Time", "80")
  wait(250ms)
  expect text_of(tab, ".rope-state") == "Sliding!"
  expect is_red(tab, 780.0, 435.0) and is_red(tab, 780.0, 425.0) and is_yellow(tab, 700.0, 442.0)
  tab.type("Time", "1500")
  wait(250ms)
  expect is_red(tab, 780.0, 435.0) and is_yellow(tab, 780.0, 425.0) and is_yellow(tab, 700.0, 442.0)
}

import test_tabs { BrowserTab, css, wait }
import ./draw/plane { xy }
import ./draw/shot_helpers { extremities, is_plain_to_see }
import ./helpers {
  lead, lead_in_small_steps, on_the_way_to, open_page, open_with_book, picture, ring_color, set_off,
  start_race, text_of,
}
import ./rules/highlights
import ./rules/tape_helpers { in_small_steps, record_with_height }
import ./rules/tape { Tape }

with test_tabs

fn measure(tab: BrowserTab) -> Screen {
  canvas = tab.bounding_box(picture)
  panels = tab.bounding_boxes(css(".order, .timing, .close-up, .desk"))
    .map(box => Area(box.x, box.y, box.x + box.width, box.y + box.height))
  [order, clock, close_up, desk] = panels else panic("the replay has four panels")
  Screen { size: xy(canvas.width, canvas.height), graphics: [order, clock, close_up], desk }
}

// Chalk is yellow or white, and its line can be as thin as two pixels.
fn is_chalked(tab: BrowserTab, point: Point) -> Bool {
  [0.0, -1.0, 1.0].any(down => {
    color = tab.color_at(picture, point.x, point.y + down)
    color.r > 240 and color.g > 230
  })
}

// This works out where a shot should have its chalk, finds it there on the canvas, and checks that
// the page's real panels are clear of it.
fn expect_a_clear_shot(tab: BrowserTab, tape: Tape, time: F64) {
  (screen, reel, pose) = (measure(tab), highlights.find(tape), Pose.at(tape, player_lane, time))
  camera = director.shot(tape, reel, screen, time)
  expect extremities(camera, pose).all(point => is_plain_to_see(screen, point, 0.0))

  // The page's trail begins on the starting ring, which this tape reaches at its second frame.
  trail = lure_figure.trail(camera, pose.goat.spot.along, tape, time)
  (end, width) = (trail[trail.size - 1], chalk.line_width(screen.size))
  expect is_chalked(tab, trail[1]) and is_chalked(tab, end)
  expect trail.all(point => is_plain_to_see(screen, point, width))
  expect is_chalked(tab, end - xy(0.0, 3.5 * width)) and is_plain_to_see(screen, end, 4.5 * width)
  for mark in chalk.marks(screen, trail, reel) {
    slate = tab.color_at(picture, mark.label.x - 2.1 * width, mark.label.y)
    expect slate.r < 50 and slate.g < 75 and is_plain_to_see(screen, mark.label, 2.9 * width)
  }
}

test "a low trail and a high one are clear of the panels in every highlight, as the window changes" {
  set_time_limit(5m)
  (height, book) = each((-150, `{}`), (300, `{}`), (300, `{"best_milliseconds":20000}`))
  tape = record_with_height(in_small_steps, tick => on_the_way_to(height, tick))
  tab = open_with_book(book)
  tab.click("Go to the start")
  set_off(tab)
  lead_in_small_steps(tab, 0, 20, height: height)
  wait(2.5s)
  for (width, tall) in [(1100, 700), (844, 390), (390, 800), (568, 320), (320, 568)] {
    tab.resize(width, tall)
    for highlight in highlights.find(tape) {
      tab.type("Time", "{highlight.tick}")
      wait(250ms)
      expect_a_clear_shot(tab, tape, F64(highlight.tick))
      expect text_of(tab, ".inches") == "36 inches left"
    }
  }
}

test "frames that come a whole second apart each add only a quarter of a second to the clock" {
  tab = start_race()
  wait(250ms)
  tab.set_frame_rate(1)
  expect text_of(tab, "[role=timer]") == "0.25"
  for clock in ["0.50", "0.75", "1.00", "1.25"] {
    wait(1s)
    expect text_of(tab, "[role=timer]") == clock
  }
}

test "the picture has sky at the top and grass at the bottom" {
  tab = open_page()
  tab.click("Go to the start")
  wait(1s)
  (sky, grass) = (tab.color_at(picture, 560.0, 2.0), tab.color_at(picture, 900.0, 690.0))
  expect sky.b > sky.g > sky.r and grass.g > grass.r > grass.b
}

test "the ring round the pointer is gold under strain, white at ease, and red once the rope slides" {
  tab = start_race()
  lead(tab, 100)
  wait(500ms)
  expect ring_color(tab, 100) == (255, 207, 31)
  wait(2s)
  expect ring_color(tab, 100) == (255, 255, 255)
  lead(tab, 500)
  wait(500ms)
  expect ring_color(tab, 500) == (255, 75, 62)
}

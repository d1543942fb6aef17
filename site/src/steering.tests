import random
import test_tabs { BrowserTab, TestColor, css, wait }
import ./helpers {
  lead, lose_the_rope, open_page, open_with_two_wins, picture, set_off, start_race, text_of,
}

with test_tabs

test "the arrow keys start the race and lead the goat" {
  tab = open_page()
  tab.press("enter")
  tab.key_down("right")
  wait(4.5s)
  tab.key_up("right")
  expect text_of(tab, ".inches, .rope-state") == "36 inches left | Taut"
  expect text_of(tab, ".to-go") == "211 yards to go"
  tab.key_down("left")
  wait(4s)
  expect text_of(tab, ".speed") == "0.0 mph"
}

fn how_she_stands(tab: BrowserTab) -> Text { text_of(tab, "[role=timer], .to-go, .inches, .speed") }

// The mouse is left where "Continue" was, far ahead of her.
fn first_three_seconds(tab: BrowserTab, is_nudged: Bool) -> Text {
  button = tab.bounding_box("Continue")
  (x, y) = (button.x + button.width / 2.0, button.y + button.height / 2.0)
  tab.click("Continue")
  wait(500ms)
  tab.key_down("right")
  wait(1s)
  if is_nudged { tab.point_at(picture, x + 1.0, y) }
  expect tab.texts(css(".count")) == ["2"]
  wait(1.5s)
  expect text_of(tab, "[role=timer]") == "0.25"
  if is_nudged { tab.point_at(picture, x + 2.0, y) }
  wait(2.75s)
  tab.key_up("right")
  how_she_stands(tab)
}

test "a nudge of the mouse changes nothing in a race by the keys, until I point at the ring" {
  set_time_limit(2m)
  tab = open_with_two_wins()
  undisturbed = first_three_seconds(tab, false)
  expect text_of(tab, "[role=timer], .inches") == "3.00 | 36 inches left"
  tab.reload()
  expect first_three_seconds(tab, true) == undisturbed

  // Three seconds of the right arrow have drawn the ring 210 centimeters further ahead.
  tab.press("p")
  tab.click("Resume")
  set_off(tab, ring: 280)
  lose_the_rope(tab)
}

type Meddling = move | click | tap | drag

fn meddle(tab: BrowserTab, how: Meddling, x: F64, y: F64) {
  if how is :move | :click { tab.point_at(picture, x, y) } else { tab.finger_down(picture, x, y) }
  if how is :click {
    tab.pointer_down()
    tab.pointer_up()
  }

  if how is :drag { tab.finger_move(picture, 1099.0 - x, y) }
  if how is :tap | :drag { tab.finger_up() }
}

test "a race by the keys is the same whatever a mouse or a finger does on the picture" {
  set_time_limit(2m)
  var rng = random.new(each(0..3))
  tab = open_page()
  tab.press("enter")
  tab.key_down("right")

  // Each kind comes twice in the countdown and three times in the race, anywhere above the buttons.
  for _ in 0..5 {
    var kinds = List.filled_by(Meddling.all.size, i => Meddling.all[i])
    rng.shuffle(edit kinds)
    for how in kinds {
      meddle(tab, how, 1099.0 * rng.float(), 640.0 * rng.float())
      wait(250ms)
    }
  }

  // These are her figures when nothing touches the picture.
  expect how_she_stands(tab) == "2.75 | 207 yards to go | 36 inches left | 18.0 mph"
}

test "the buttons work in a race by the keys" {
  tab = open_page()
  tab.press("enter")
  tab.key_down("right")
  wait(3.25s)
  tab.click("Pause")
  tab.key_up("right")
  tab.click("Resume")
  tab.press("up")
  expect text_of(tab, "[role=timer], .count") == "1.00 | 3"
  tab.tap("Restart")
  expect text_of(tab, "[role=timer], .count") == "0.00"
}

test "the pointer and the keys both lead her after a countdown that I began by pointing" {
  tab = open_page()
  tab.click("Go to the start")
  lead(tab, 70)
  tab.key_down("right")
  wait(4.5s)
  expect text_of(tab, ".to-go, .inches") == "211 yards to go | 36 inches left"
  lead(tab, 550)
  wait(500ms)
  expect text_of(tab, ".rope-state") == "Sliding!"
}

// The ring has a white dot in its middle, which is just under nine pixels across.
fn expect_the_ring_at(tab: BrowserTab, x: Int, y: Int) {
  white = TestColor { r: 255, g: 255, b: 255, a: 255 }
  for (across, down) in [(-3, 0), (2, 0), (0, -3), (0, 2)] {
    expect tab.color_at(picture, F64(x + across) + 0.5, F64(y + down) + 0.5) == white
  }

  for (across, down) in [(-6, 0), (5, 0), (0, -6), (0, 5)] {
    expect tab.color_at(picture, F64(x + across) + 0.5, F64(y + down) + 0.5) != white
  }
}

test "the up and down arrows move the ring 150 centimeters a second, as far as its limit" {
  tab = open_page()
  tab.click("Go to the start")
  tab.press("up")
  wait(2.25s)
  expect text_of(tab, "[role=timer], .count") == "0.00"
  tab.key_down("up")
  wait(1s)
  expect_the_ring_at(tab, 610, 292)
  tab.key_up("up")
  tab.key_down("down")
  wait(2s)
  expect_the_ring_at(tab, 610, 592)
  wait(2s)
  expect_the_ring_at(tab, 610, 677)
}

test "the ring stops at its limits when I point at a corner of the window" {
  tab = start_race()
  tab.point_at(picture, 0.0, 0.0)
  wait(250ms)
  expect_the_ring_at(tab, 10, 67)
  tab.point_at(picture, 1099.0, 699.0)
  wait(250ms)
  expect_the_ring_at(tab, 1090, 677)
}

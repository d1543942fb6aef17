import test_tabs { BrowserTab, becomes_true, css, wait }
import ./helpers {
  lead, lead_in_small_steps, lose_the_rope, open_page, picture, ring_color, set_off, start_race,
  text_of,
}

with test_tabs

test "the picture has sky at the top and grass at the bottom" {
  tab = open_page()
  tab.click("Go to the start")
  wait(1s)
  (sky, grass) = (tab.color_at(picture, 560.0, 2.0), tab.color_at(picture, 900.0, 690.0))
  expect sky.b > sky.g > sky.r and grass.g > grass.r > grass.b
}

test "the countdown waits for the pointer to reach its mark" {
  tab = open_page()
  tab.click("Go to the start")
  lead(tab, 400)
  wait(3s)
  expect tab.count(css(".count")) == 0
  lead(tab, 70)
  expect tab.texts(css(".count")) == ["3"]
  wait(1s)
  expect tab.texts(css(".count")) == ["2"]
  wait(1.25s)
  expect tab.count(css(".count")) == 0
}

test "the ring round the pointer is gold under strain, white at ease, and red once the rope slides" {
  tab = start_race()
  lead(tab, 100)
  wait(500ms)
  expect ring_color(tab, 100) == (255, 207, 31)
  wait(2s)
  expect ring_color(tab, 100) == (255, 255, 255)
  lead(tab, 500)
  wait(500ms)
  expect ring_color(tab, 500) == (255, 75, 62)
}

test "a pause holds the race until the pointer is back where it was" {
  tab = start_race()
  lead(tab, 150)
  wait(1s)
  tab.press("p")
  clock = text_of(tab, "[role=timer]")
  wait(2s)
  tab.click("Resume")
  lead(tab, 70)
  wait(3s)
  expect text_of(tab, "[role=timer]") == clock
  lead(tab, 150)
  wait(3.25s)
  expect (clock, text_of(tab, "[role=timer]")) == ("1.00", "2.00")
}

test "P ends a pause, and the clock waits for the ring and the countdown" {
  tab = start_race()
  lead(tab, 150)
  wait(1s)
  tab.press("p")
  expect tab.is_visible("Resume")
  tab.press("p")
  expect not tab.is_visible("Resume")
  wait(3s)
  lead(tab, 151)
  wait(2s)
  expect text_of(tab, "[role=timer]") == "1.00"
  wait(1.25s)
  expect text_of(tab, "[role=timer]") == "2.00"
}

test "a pause in the countdown holds, though the hand on the mouse twitches" {
  tab = open_page()
  tab.click("Go to the start")
  lead(tab, 70)
  wait(500ms)
  tab.press("p")

  // A test has to name what's under the pointer, which is the picture unless a dialog covers it.
  under = if tab.is_visible(css("dialog")) { css("dialog") } else { picture }
  corner = tab.bounding_box(under)
  tab.point_at(under, 611.0 - corner.x, 442.0 - corner.y)
  wait(3s)
  expect text_of(tab, "[role=timer]") == "0.00"
  tab.click("Resume")
  lead(tab, 70)
  wait(3.25s)
  expect text_of(tab, "[role=timer]") == "1.00"
}

test "holding still inside the ring after a pause costs no rope, even off its center" {
  set_time_limit(2m)
  tab = start_race()
  lead_in_small_steps(tab, 0, 8)
  wait(1s)
  tab.press("p")
  tab.click("Resume")
  lead(tab, 332 + 40)
  wait(5s)
  expect text_of(tab, "[role=timer], .inches") == "11.75 | 36 inches left"

  // By now she's following the pointer itself again.
  wait(1.5s)
  expect ring_color(tab, 332 + 40) == (255, 207, 31)
}

test "a pointer that only passes over the ring doesn't restart the race" {
  tab = start_race()
  wait(1s)
  tab.press("p")
  tab.click("Resume")
  lead(tab, 70)
  lead(tab, 500)
  wait(5s)
  expect text_of(tab, "[role=timer], .inches") == "1.00 | 36 inches left"
}

test "the arrow keys start the race and lead the goat" {
  tab = open_page()
  tab.press("enter")
  tab.key_down("right")
  wait(4.5s)
  tab.key_up("right")
  expect text_of(tab, ".inches, .rope-state") == "36 inches left | Taut"
  expect text_of(tab, ".to-go") == "211 yards to go"
  tab.key_down("left")
  wait(4s)
  expect text_of(tab, ".speed") == "0.0 mph"
}

test "a restart after a lost rope begins afresh" {
  tab = start_race()
  lose_the_rope(tab)
  tab.click("Restart")
  tab.press("r")
  set_off(tab)
  wait(250ms)
  expect not tab.is_visible("Loose goat!") and tab.has_text(css(".caption"), "And they’re off!")
  expect text_of(tab, "[role=timer], .inches") == "0.25 | 36 inches left"
}

test "the sound is off until it's asked for, and a race runs with it on" {
  tab = start_race()
  expect tab.attribute("Sound", "aria-pressed") == "false"
  tab.press("m")
  expect tab.attribute("Sound", "aria-pressed") == "true"
  lose_the_rope(tab, until: :replay)
}

test "the graphics and the desk fit a phone, either way up" {
  (width, height) = each((360, 740), (740, 360))
  tab = open_page()
  tab.resize(width, height)
  tab.press("enter")
  tab.key_down("right")
  expect becomes_true(20s, () => tab.is_visible("Race again"))
  panels = tab.bounding_boxes(css(".panel"))
  for i, panel in panels {
    expect panel.x + panel.width <= F64(width) and panel.y + panel.height <= F64(height)
    expect not panels[..i].any(other => other.overlaps(panel))
  }

  expect not tab.overflows_horizontally(css(".panel"))
}

type Scene = title | marks | countdown | race | pause | replay | result

fn go_to(place: Scene) -> BrowserTab {
  tab = if place is :title | :marks | :countdown { open_page() } else { start_race() }
  if place is :marks | :countdown { tab.click("Go to the start") }
  if place is :countdown { lead(tab, 70) }
  if place is :race | :pause {
    lead(tab, 200)
    wait(1s)
  }

  if place is :pause { tab.click("Pause") }
  if place is :replay | :result { lose_the_rope(tab, until: :replay) }
  if place is :result { tab.click("Result") }
  tab
}

test "everywhere, M switches the sound and leaves any card open, and R goes to the start" {
  set_time_limit(2m)
  place = Scene.all[each(0..Scene.all.size)]
  tab = go_to(place)
  tab.press("m")
  expect tab.is_visible(css("dialog")) == (place is :pause | :result)
  tab.press("r")
  expect text_of(tab, "dialog, .bug, [role=timer], .inches") == "Live | 0.00 | 36 inches left"
  expect tab.has_text(css(".caption"), "Point at the ring")
  expect tab.attribute("Sound", "aria-pressed") == "true"
  tab.press("m")
  expect tab.attribute("Sound", "aria-pressed") == "false"
}

test "everywhere, P does its one thing, whether it's tapped or held down" {
  set_time_limit(3m)
  (place, card) = each(
    (Scene.countdown, "We’ll be right back"),
    (Scene.race, "We’ll be right back"),
    (Scene.pause, ""),
    (Scene.replay, ""),
    (Scene.result, "Loose goat!"),
  )
  tab = go_to(place)
  clock = text_of(tab, "[role=timer]")
  tab.key_down("p")
  for _ in 0..each(0, 3) { tab.key_repeat("p") }
  tab.key_up("p")
  wait(3s)
  expect (text_of(tab, "dialog h2"), text_of(tab, "[role=timer]")) == (card, clock)
}

test "however a pause is ended, a pointer that's far ahead doesn't snatch" {
  set_time_limit(2m)
  tab = start_race()
  wait(1s)
  tab.press("p")
  tab.press(each("p", "escape", "enter"))
  lead(tab, 550)
  wait(3s)
  expect text_of(tab, "dialog, [role=timer], .inches") == "1.00 | 36 inches left"
  tab.press("up")
  wait(3.25s)
  expect text_of(tab, "[role=timer], .inches") == "2.00 | 36 inches left"
}

test "nothing that someone presses breaks the page" {
  set_time_limit(2m)
  tab = start_race()
  lose_the_rope(tab, until: :replay)
  tab.run_random_steps(30)
}

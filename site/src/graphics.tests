import test_tabs { BrowserTab, TestColor, css, wait }
import ./draw/area { Area }
import ./draw/camera { Camera }
import ./draw/goat_cam
import ./draw/plane { xy }
import ./helpers {
  lead, lead_in_small_steps, open_after, open_page, phones, picture, set_off, start_race, text_of,
}

with test_tabs

test "on the marks, the graphics show a whole rope and a whole furlong" {
  tab = open_page()
  tab.click("Go to the start")
  expect tab.texts(css(".order li")) == [
    "1 Madam Speaker Ready 36\u{2033}",
    "2 Just Now Ready 36\u{2033}",
    "3 No Behaviour Ready 36\u{2033}",
    "4 Ate the Evidence Ready 36\u{2033}",
  ]
  expect text_of(tab, ".clock p") == "0.00 | 220 yards to go"
  expect text_of(tab, ".inches, .close-up dd") == "36 inches left | Slack | 0% open | 0.0 mph"
}

test "each figure in the close-up is under its own name, and his solo best stands apart" {
  tab = open_page()
  tab.click("Go to the start")
  expect text_of(tab, ".close-up :is(dt, dd)")
    == "Rope | Slack | Stride | 0% open | Speed | 0.0 mph"
  expect tab.is_visible("His solo best is 20.1 mph")
}

test "a lead of one meter settles at 3.5 meters a second, and falls behind" {
  tab = start_race()
  wait(1s)
  lead(tab, 100)
  wait(9s)
  expect text_of(tab, ".speed") == "7.8 mph" and text_of(tab, ".order li:last-child .cloth") == "1"
}

test "the caption asks for more when there's hardly any strain on the rope" {
  tab = start_race()
  lead(tab, 150)
  wait(6s)
  expect text_of(tab, "[role=timer], .caption")
    == "6.00 | Hardly any strain on that rope. Draw her further ahead, he has more to give!"
}

test "drawing ahead smoothly opens his stride and keeps every inch" {
  set_time_limit(2m)
  tab = start_race()
  lead_in_small_steps(tab, 0, 17)
  expect text_of(tab, ".inches, .rope-state, .stride") == "36 inches left | Taut | 100% open"
  expect text_of(tab, ".flying .speed") == "30.2 mph"

  // The player's bar is the lowest in the map of the course.
  to_go = text_of(tab, ".to-go").cut(' ').0.to_float() else panic("it starts with a number")
  bar = tab.bounding_box(css(".course-map > :last-child"))
  expect (bar.width / tab.bounding_box(css(".course-map")).width).is_near(1.0 - to_go / 220.0, 0.03)
}

// The inches of rope that the close-up draws, by the bar along its ruler.
fn inches_drawn(tab: BrowserTab) -> F64 {
  canvas = css(".close-up canvas")
  size = tab.bounding_box(canvas)
  var outside = 0.0, inside = 0.75
  for _ in 0..9 {
    middle = (outside + inside) / 2.0
    is_bar = tab.color_at(canvas, middle * size.width, 0.755 * size.height).r > 200
    if is_bar { inside = middle } else { outside = middle }
  }

  // The picture spans 19 inches behind his fist, and 0.55 more for each one that's left.
  filled = 1.0 - inside / 0.76
  19.0 * filled / (1.0 - 0.55 * filled)
}

// Whether the red binding at the rope's end is drawn this many inches behind his fist.
fn has_binding_at(tab: BrowserTab, inches: F64) -> Bool {
  canvas = css(".close-up canvas")
  size = tab.bounding_box(canvas)
  x = 0.76 * size.width * (1.0 - inches / (19.0 + 0.55 * inches_drawn(tab)))
  column = List.filled_by(25, i => tab.color_at(canvas, x, (0.35 + 0.014 * F64(i)) * size.height))
  column.any(color => color.r > 200 and color.g < 100)
}

test "a snatch slides the rope out of his fist, and the close-up draws what it says is left" {
  tab = start_race()
  expect inches_drawn(tab).is_near(36.0, 1.0)
  lead(tab, 550)
  wait(1.5s)
  inches = text_of(tab, ".inches strong").to_float() else panic("it's a number")
  expect text_of(tab, ".rope-state") == "Sliding!" and 10.0 < inches < 25.0
  expect inches_drawn(tab).is_near(inches - 0.5, 1.0)
  expect has_binding_at(tab, inches - 2.0) and not has_binding_at(tab, inches + 1.0)
  wait(1.5s)
  expect text_of(tab, ".player .gap, .inches, .rope-state") == "Loose | 0 inches left | Gone"
}

test "a dawdle gets her a camera of her own, until she has something to chase" {
  tab = start_race()
  lead(tab, -100)
  wait(1s)
  expect text_of(tab, ".caption")
    == "Madam Speaker has found the camera. Give her something to chase."
  backdrop = TestColor { r: 23, g: 160, b: 196, a: 255 }
  expect tab.color_at(picture, 1050.0, 600.0) == backdrop
  lead(tab, 90)
  wait(1s)
  expect tab.color_at(picture, 1050.0, 600.0) != backdrop
}

test "the running order shows each pair's own inches, and the map shows where the patch lies" {
  tab = open_after([[1, 0, 2, 3]], inches: 20)
  tab.click("Continue")
  expect text_of(tab, ".tail") == "20\u{2033} | 12\u{2033} | 20\u{2033} | 20\u{2033}"
  (map, patch) = (tab.bounding_box(css(".course-map")), tab.bounding_box(css(".patch")))
  expect ((patch.x - map.x) / map.width).is_near(150.0 / 220.0, 0.02)
  expect (patch.width / map.width).is_near(20.0 / 220.0, 0.02)
  tab.reload()
  tab.click("Go to the start")
  expect tab.count(css(".patch")) == 0
}

test "her yards to the patch are counted down, and the graphics still fit a phone" {
  set_time_limit(2m)
  tab = open_after([[1, 2, 3, 4]])
  tab.click("Continue")
  set_off(tab)
  lead_in_small_steps(tab, 0, 11)
  expect text_of(tab, ".to-go, .to-patch") == "119 yards to go"
  lead(tab, 380)
  wait(1s)
  expect text_of(tab, ".to-go, .to-patch") == "106 yards to go | Soft in 36 yards"
  for (width, height) in phones {
    tab.resize(width, height)
    expect not tab.overflows_horizontally(css(".panel, .name"))
    panels = tab.bounding_boxes(css(".panel"))
    for i, panel in panels {
      expect panel.x + panel.width <= F64(width)
        and not panels[..i].any(other => other.overlaps(panel))
    }
  }
}

test "on a phone, her camera is clear of the caption and the controls" {
  tab = start_race()
  lead(tab, -100)
  wait(1s)
  for (width, height) in phones {
    tab.resize(width, height)
    wait(250ms)
    inset = goat_cam.area(Camera.tracking(xy(F64(width), F64(height)), 0.0))
    backdrop = inset.start().toward(inset.end(), 0.5) + xy(0.38, 0.05) * (inset.right - inset.left)
    expect tab.color_at(picture, backdrop.x, backdrop.y)
      == TestColor { r: 23, g: 160, b: 196, a: 255 }
    for box in tab.bounding_boxes(css(".panel, .controls")) {
      expect not inset.overlaps(Area(box.x, box.y, box.x + box.width, box.y + box.height))
    }
  }
}

import test_tabs { css, wait }
import ./helpers { lead, open_page, picture, ring_color }

with test_tabs

test "the picture has sky at the top and grass at the bottom" {
  tab = open_page()
  tab.click("Go to the start")
  wait(1s)
  (sky, grass) = (tab.color_at(picture, 560.0, 2.0), tab.color_at(picture, 900.0, 690.0))
  expect sky.b > sky.g > sky.r and grass.g > grass.r > grass.b
}

test "the countdown waits for the pointer to reach its mark" {
  tab = open_page()
  tab.click("Go to the start")
  lead(tab, 400)
  wait(3s)
  expect tab.count(css(".count")) == 0
  lead(tab, 70)
  expect tab.texts(css(".count")) == ["3"]
  wait(1s)
  expect tab.texts(css(".count")) == ["2"]
  wait(1.25s)
  expect tab.count(css(".count")) == 0
}

test "the ring round the pointer is gold under strain, white at ease, and red once the rope slides" {
  tab = helpers.start_race()
  lead(tab, 100)
  wait(500ms)
  expect ring_color(tab, 100) == (255, 207, 31)
  wait(2s)
  expect ring_color(tab, 100) == (255, 255, 255)
  lead(tab, 500)
  wait(500ms)
  expect ring_color(tab, 500) == (255, 75, 62)
}

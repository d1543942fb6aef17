import test_tabs { css, open_tab, wait }

with test_tabs

const picture = css(".picture")

test "the picture has sky at the top and grass at the bottom" {
  tab = open_tab("/")
  wait(100ms)
  (sky, grass) = (tab.color_at(picture, 640.0, 2.0), tab.color_at(picture, 900.0, 790.0))
  expect sky.b > sky.g > sky.r and grass.g > grass.r > grass.b
}

import test_tabs { BrowserTab, css, open_blank_tab, wait }

pub const picture = css(".picture")

// In a window of this size a pixel is a centimeter, and the goat's nose is at (540, 442).
pub fn open_page() -> BrowserTab {
  tab = open_blank_tab()
  tab.resize(1100, 700)
  tab.visit("/")
  tab.set_frame_rate(4)
  tab
}

pub fn lead(tab: BrowserTab, centimeters: Int) {
  tab.point_at(picture, 540.0 + F64(centimeters), 442.0)
}

pub fn start_race() -> BrowserTab {
  tab = open_page()
  tab.click("Go to the start")
  wait(500ms)
  lead(tab, 70)
  wait(2.25s)
  tab
}

pub fn ring_color(tab: BrowserTab, centimeters: Int) -> (Int, Int, Int) {
  color = tab.color_at(picture, 541.0 + F64(centimeters), 420.0)
  (color.r, color.g, color.b)
}

// The panels and the cards fit a phone.
import test_tabs { BrowserTab, becomes_true, css }
import ./helpers { lose_the_rope, open_after, open_page, open_with_two_wins, phones, set_off }
import ./rules/championship_helpers { in_order }

with test_tabs

test "the graphics and the desk fit a phone, either way up" {
  (width, height) = each((360, 740), (740, 360))
  tab = open_page()
  tab.resize(width, height)
  tab.press("enter")
  tab.key_down("right")
  expect becomes_true(20s, () => tab.is_visible("Race again"))
  panels = tab.bounding_boxes(css(".panel"))
  for i, panel in panels {
    expect panel.x + panel.width <= F64(width) and panel.y + panel.height <= F64(height)
    expect not panels[..i].any(other => other.overlaps(panel))
  }

  expect not tab.overflows_horizontally(css(".panel"))
}

test "New championship fits on the desk of a phone" {
  set_time_limit(2m)
  tab = open_with_two_wins()
  tab.click("Continue")
  set_off(tab)
  lose_the_rope(tab, until: :replay)
  tab.press("r")
  tab.press("escape")
  for (width, height) in phones {
    tab.resize(width, height)
    (desk, button) = (tab.bounding_box(css(".desk")), tab.bounding_box("New championship"))
    expect button.x + button.width <= desk.x + desk.width <= F64(width)
    expect not tab.overflows_horizontally(css(".desk, .next .go"))
    expect not tab.bounding_boxes(css(".order, .timing, .close-up"))
      .any(panel => panel.overlaps(desk))
  }
}

fn expect_to_fit(tab: BrowserTab, card: Str) {
  for (width, height) in phones {
    tab.resize(width, height)
    outer = tab.bounding_box(css(card))
    expect outer.x >= 0.0 and outer.x + outer.width <= F64(width)
    expect outer.y >= 0.0 and outer.y + outer.height <= F64(height)
    parts = tab.bounding_boxes(css("{card} :is(h2, p, td, button)"))
    for i, part in parts {
      expect part.x >= outer.x and part.x + part.width <= outer.x + outer.width
      expect part.y >= outer.y and part.y + part.height <= outer.y + outer.height
      expect not parts[..i].any(other => other.overlaps(part))
    }
  }

  tab.resize(1100, 700)
}

test "the title card and both tables fit a phone without scrolling, either way up" {
  set_time_limit(2m)
  tab = open_after([in_order, in_order][..each(1, 2)])
  tab.store(:local, "record-book", `{"best_milliseconds":19214}`)
  expect_to_fit(tab, ".title-card")
  tab.click("Continue")
  set_off(tab)
  lose_the_rope(tab, until: :result)
  expect_to_fit(tab, "dialog")
}

test "a single race's result fits a phone, with its way back to the title card" {
  tab = open_page()
  tab.click("Go to the start")
  set_off(tab)
  lose_the_rope(tab, until: :result)
  expect tab.count(css(".points, .champions, .uncounted")) == 0
  expect_to_fit(tab, "dialog")
}

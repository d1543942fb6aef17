import test_tabs { BrowserTab, TestColor, css, wait }
import ./helpers { lead, lose_the_rope, picture, start_race, text_of }

with test_tabs

// A row of pixels through the jockey's legs and the goat's, and one through the crowd.
fn sample(tab: BrowserTab) -> List<TestColor> {
  List.filled_by(
    40,
    i => tab.color_at(picture, 110.0 + 10.0 * F64(i), if i % 4 == 0 { 260.0 } else { 490.0 }),
  )
}

test "the replay shows the same figures and the same picture as were live" {
  tab = start_race()
  lead(tab, 550)
  wait(1.25s)
  (figures, pixels) = (text_of(tab, ".graphics"), sample(tab))
  lose_the_rope(tab)
  tab.type("Time", "120")
  wait(250ms)
  expect sample(tab) != pixels
  tab.type("Time", "125")
  wait(250ms)
  expect text_of(tab, ".graphics") == figures.replace("Live", "Replay")
  expect sample(tab) == pixels
}

test "it plays at a quarter speed through a highlight, and at half speed elsewhere" {
  tab = start_race()
  lose_the_rope(tab)
  tab.click("The break")
  wait(2s)
  tab.click("Pause")
  wait(1s)
  expect text_of(tab, "[role=timer]") == "0.50"
  tab.type("Time", "400")
  tab.press("p")
  wait(2s)
  expect text_of(tab, "[role=timer]") == "5.00"
}

test "each highlight can be called up, and the next race has its own" {
  tab = start_race()
  lead(tab, -50)
  wait(1s)
  lose_the_rope(tab)
  expect text_of(tab, ".highlights button")
    == "The break | The look | The snatch | The tow | The parting"
  tab.click("The snatch")
  expect tab.has_text(css(".analysis"), "it costs Baptiste 36 inches")
  tab.click("Race again")
  lead(tab, 70)
  wait(2.25s)
  lose_the_rope(tab)
  expect text_of(tab, ".highlights button") == "The break | The snatch | The tow | The parting"
}

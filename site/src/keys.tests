import test_tabs { BrowserTab, css, wait }
import ./helpers { lead, lose_the_rope, open_page, start_race, text_of }

with test_tabs

type Scene = title | marks | countdown | race | pause | replay | result

fn go_to(place: Scene) -> BrowserTab {
  tab = if place is :title | :marks | :countdown { open_page() } else { start_race() }
  if place is :marks | :countdown { tab.click("Go to the start") }
  if place is :countdown { lead(tab, 70) }
  if place is :race | :pause {
    lead(tab, 200)
    wait(1s)
  }

  if place is :pause { tab.click("Pause") }
  if place is :replay | :result { lose_the_rope(tab, until: :replay) }
  if place is :result { tab.click("Result") }
  tab
}

test "everywhere, M switches the sound and leaves any card open, and R goes to the start" {
  set_time_limit(2m)
  place = Scene.all[each(0..Scene.all.size)]
  tab = go_to(place)
  tab.press("m")
  expect tab.is_visible(css("dialog")) == (place is :pause | :result)
  tab.press("r")
  expect text_of(tab, "dialog, .bug, [role=timer], .inches") == "Live | 0.00 | 36 inches left"
  expect tab.has_text(css(".caption"), "Point at the ring")
  expect tab.attribute("Sound", "aria-pressed") == "true"
  tab.press("m")
  expect tab.attribute("Sound", "aria-pressed") == "false"
}

test "everywhere, P does its one thing, whether it's tapped or held down" {
  set_time_limit(3m)
  (place, card) = each(
    (Scene.countdown, "We’ll be right back"),
    (Scene.race, "We’ll be right back"),
    (Scene.pause, ""),
    (Scene.replay, ""),
    (Scene.result, "Loose goat!"),
  )
  tab = go_to(place)
  clock = text_of(tab, "[role=timer]")
  tab.key_down("p")
  for _ in 0..each(0, 3) { tab.key_repeat("p") }
  tab.key_up("p")
  wait(3s)
  expect (text_of(tab, "dialog h2"), text_of(tab, "[role=timer]")) == (card, clock)
}

test "an arrow with Alt or Meta starts no countdown, and the arrow alone then does" {
  tab = open_page()
  tab.click("Go to the start")
  tab.press(each("alt+right", "meta+right"))
  expect tab.count(css(".count")) == 0
  tab.press("right")
  expect tab.texts(css(".count")) == ["3"]
}

test "R still works after a click on the result's table" {
  tab = start_race()
  lose_the_rope(tab, until: :result)
  tab.click(css("td", text: "Loose"))
  tab.press("r")
  expect text_of(tab, "dialog, .bug, [role=timer]") == "Live | 0.00"
}

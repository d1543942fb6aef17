import test_tabs { wait }
import ./helpers { open_page, picture, start_race, text_of }

with test_tabs

test "the first finger leads until it lifts, and then the next one to move does" {
  var hand = Fingers {}
  for finger in [7, 8, 9] { hand.touch(finger) }
  hand.lift(8)
  expect hand.leading == 7
  hand.lift(7)
  expect hand.leading is none
  hand.touch(9)
  expect hand.leading == 9 and hand.down.size == 1
}

test "a finger leads her, and she keeps her pace if the touch is interrupted" {
  tab = open_page()
  tab.tap("Go to the start")
  tab.finger_down(picture, 610.0, 442.0)
  wait(3s)
  tab.finger_move(picture, 640.0, 442.0)
  tab.cancel_touch()
  wait(9s)
  expect text_of(tab, ".speed") == "7.8 mph"
}

test "a second finger is ignored until the first has lifted" {
  tab = start_race()
  tab.finger_down(picture, 610.0, 442.0)
  tab.finger_down(picture, 1090.0, 442.0, finger: 2)
  wait(1s)
  expect text_of(tab, ".inches") == "36 inches left"
  tab.finger_up(finger: 2)
  tab.finger_up()
  tab.finger_down(picture, 1090.0, 442.0)
  wait(1s)
  expect text_of(tab, ".rope-state") == "Sliding!"
}

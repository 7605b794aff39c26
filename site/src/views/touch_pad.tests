import test_tabs { css, wait }
import ../driver { open_on_phone }

with test_tabs

test "a phone has room for the game either way up, and a thumb can drive it" {
  set_time_limit(2m)
  (width, height) = each((360, 700), (800, 370))
  tab = open_on_phone(width, height)
  expect not tab.overflows_horizontally(css("html"))
  tab.tap("Drive")
  expect not tab.overflows_horizontally(css("html"))
  expect tab.bounding_box(css("canvas")).height > 220.0
  tab.finger_down("Throttle", 20, 20)
  wait(7s)
  expect tab.is_visible("You missed 3 spots")

  // The grille's warning is on the screen, and big enough to read.
  gauge = tab.bounding_box(css(".gauge"))
  expect gauge.width > 20.0 and gauge.height > 6.0 and gauge.y + gauge.height <= F64(height)
}

test "a control is let go when its finger slides off and lifts, or is interrupted" {
  tab = open_on_phone(390, 800)
  tab.tap("Drive")
  tab.finger_down("Steer left", 20, 20, finger: 1)
  tab.finger_down("Drift", 20, 20, finger: 2)
  wait(500ms)
  expect tab.texts(css(".held")) == ["←", "Drift"] and tab.is_visible("0.50 s")
  tab.finger_move("Steer left", 20, -200, finger: 1)
  tab.finger_up(finger: 1)
  expect tab.texts(css(".held")) == ["Drift"]
  tab.cancel_touch()
  expect tab.count(css(".held")) == 0
}

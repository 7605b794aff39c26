import test_tabs { BrowserTab, css, wait }
import ../driver { open_on_phone }
import ../rules/vector { Vector, xy }

with test_tabs

// A point that's so far across the target, halfway down.
fn point_in(tab: BrowserTab, target: Str, share: F64) -> Vector {
  box = tab.bounding_box(target)
  xy(box.x + box.width * share, box.y + box.height / 2.0)
}

// The press lands on whatever is at that point of the screen.
fn press_at(tab: BrowserTab, point: Vector, by_touch: Bool = true, held_for: Duration = 0s) {
  front = css(if tab.count(css("dialog")) > 0 { "dialog" } else { "html" })
  box = tab.bounding_box(front)
  if by_touch {
    tab.finger_down(front, point.x - box.x, point.y - box.y)
  } else {
    tab.point_at(front, point.x - box.x, point.y - box.y)
    tab.pointer_down()
  }

  wait(held_for)
  if by_touch { tab.finger_up() } else { tab.pointer_up() }
}

fn try_with_soap_selected(width: Int, height: Int) -> BrowserTab {
  tab = open_on_phone(width, height)
  tab.tap("Copy")
  tab.type("Selected", "Soap nozzle 1")
  wait(600ms)
  tab.tap("Try")
  tab
}

test "a double tap on Back to editor changes nothing, and a second later a slider works" {
  set_time_limit(2m)
  (width, height, share) = each((800, 370, 0.93), (360, 640, 0.5))
  tab = try_with_soap_selected(width, height)
  tab.finger_down("Throttle", 20, 20)
  wait(7.5s)
  tab.finger_up()
  spot = point_in(tab, "Back to editor", share)
  press_at(tab, spot)
  wait(200ms)
  press_at(tab, spot)
  expect ["X", "Y", "Aim", "Spread", "Reach"].map(label => tab.value(label))
    == ["13", "6", "90", "56", "8"]
  expect tab.is_visible("Best trial: 3 missed in 6.34 s")

  wait(1s)
  press_at(tab, point_in(tab, "Reach slider", 0.99))
  expect tab.value("Reach") == "14"
}

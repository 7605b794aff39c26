import test_tabs { BrowserTab, css, wait }
import ../driver { fill, hold_keys, open_on_phone }
import ../rules/vector { Vector, xy }

with test_tabs

// A point that's so far across the target, halfway down.
fn point_in(tab: BrowserTab, target: Str, share: F64) -> Vector {
  box = tab.bounding_box(target)
  xy(box.x + box.width * share, box.y + box.height / 2.0)
}

// The press lands on whatever is at that point of the screen.
fn press_at(tab: BrowserTab, point: Vector, by_touch: Bool = true, held_for: Duration = 0s) {
  front = css(if tab.count(css("dialog")) > 0 { "dialog" } else { "html" })
  box = tab.bounding_box(front)
  if by_touch {
    tab.finger_down(front, point.x - box.x, point.y - box.y)
  } else {
    tab.point_at(front, point.x - box.x, point.y - box.y)
    tab.pointer_down()
  }

  wait(held_for)
  if by_touch { tab.finger_up() } else { tab.pointer_up() }
}

fn try_with_soap_selected(width: Int, height: Int) -> BrowserTab {
  tab = open_on_phone(width, height)
  tab.tap("Copy")
  tab.type("Selected", "Soap nozzle 1")
  wait(600ms)
  tab.tap("Try")
  tab
}

test "a double tap on Back to editor changes nothing, and a second later a slider works" {
  set_time_limit(2m)
  (width, height, share, slider_below, was) =
    each((800, 370, 0.93, "Reach", "8"), (360, 640, 0.5, "Y", "6"))
  tab = try_with_soap_selected(width, height)
  tab.finger_down("Throttle", 20, 20)
  wait(7.5s)
  tab.finger_up()
  spot = point_in(tab, "Back to editor", share)
  press_at(tab, spot)
  wait(200ms)
  press_at(tab, spot)
  expect ["X", "Y", "Aim", "Spread", "Reach"].map(label => tab.value(label))
    == ["13", "6", "90", "56", "8"]
  expect tab.is_visible("Best trial: 3 missed in 6.34 s")

  wait(1s)
  press_at(tab, spot)
  expect tab.value(slider_below) != was and tab.count(css(".best-trial")) == 0
}

// The van starts by the door, so that a trial is short. A nozzle has the most settings.
fn edit_a_short_bay(width: Int, height: Int) -> BrowserTab {
  tab = open_on_phone(width, height)
  tab.click("Copy")
  fill(tab, [("X", "49")])
  tab.type("Selected", "Soap nozzle 1")
  tab
}

fn reach_the_way_back(tab: BrowserTab, by_report: Bool) {
  tab.press_in("Try", "enter")
  if by_report { hold_keys(tab, ["up"], 2s) } else { tab.press("p") }
}

test "whatever comes up under Back to editor, a second press there within 0.5 s does nothing" {
  set_time_limit(3m)
  (width, height) = each((800, 370), (568, 320), (360, 640), (390, 800), (1280, 800))
  by_report = each(true, false)
  tab = edit_a_short_bay(width, height)
  reach_the_way_back(tab, by_report)
  tab.press_in("Back to editor", "enter")
  before = tab.screen()

  // A second press may be a little off, and may still be down when the half second is over.
  for (share, by_touch, gap, held_for, slip) in [
    (0.1, true, 200ms, 0s, xy(0, 0)),
    (0.5, true, 450ms, 100ms, xy(0, -12)),
    (0.9, true, 490ms, 0s, xy(10, 10)),
    (0.3, false, 100ms, 0s, xy(0, 0)),
    (0.9, false, 450ms, 100ms, xy(2, 2)),
  ] {
    reach_the_way_back(tab, by_report)
    spot = point_in(tab, "Back to editor", share)
    press_at(tab, spot, by_touch)
    wait(gap)
    press_at(tab, spot + slip, by_touch, held_for)
    wait(600ms)
    expect (share, by_touch, tab.screen()) == (share, by_touch, before)
    expect tab.is_focused("The hall")
  }
}

test "keys work in the editor at once, and so does a press elsewhere, or after a key led back" {
  set_time_limit(2m)
  tab = edit_a_short_bay(800, 370)
  reach_the_way_back(tab, true)
  spot = point_in(tab, "Back to editor", 0.93)
  press_at(tab, spot)
  tab.press("right")
  tab.tap("Water")
  expect tab.value("X") == "13.5" and tab.attribute("Water", "aria-pressed") == "true"

  wait(600ms)
  reach_the_way_back(tab, true)
  tab.press_in("Back to editor", "enter")
  press_at(tab, spot)
  expect tab.value("Reach") != "8"
}

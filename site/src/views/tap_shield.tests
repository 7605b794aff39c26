import test_tabs { BrowserTab, css, wait }
import ../driver { Pointer, fill, hold_keys, open_on_phone, point_in, press_screen }
import ../driver { wait_out_double_tap }
import ../rules/vector { xy }

with test_tabs

fn try_with_soap_selected(width: Int, height: Int) -> BrowserTab {
  tab = open_on_phone(width, height)
  tab.tap("Copy")
  tab.type("Selected", "Soap nozzle 1")
  wait_out_double_tap()
  tab.tap("Try")
  tab
}

test "a double tap on Back to editor changes nothing, and a second later a slider works" {
  set_time_limit(2m)
  (width, height, share, slider_below, was) =
    each((800, 370, 0.93, "Reach", "8"), (360, 640, 0.5, "Y", "6"))
  tab = try_with_soap_selected(width, height)
  tab.finger_down("Throttle", 20, 20)
  wait(7.5s)
  tab.finger_up()
  spot = point_in(tab, "Back to editor", share)
  press_screen(tab, :finger, spot)
  wait(200ms)
  press_screen(tab, :finger, spot)
  expect ["X", "Y", "Aim", "Spread", "Reach"].map(label => tab.value(label))
    == ["13", "6", "90", "56", "8"]
  expect tab.is_visible("Best trial: 3 missed in 6.34 s")

  wait(1s)
  press_screen(tab, :finger, spot)
  expect tab.value(slider_below) != was and tab.count(css(".best-trial")) == 0
}

// The van starts by the door, so that a trial is short. A nozzle has the most settings.
fn edit_a_short_bay(width: Int, height: Int) -> BrowserTab {
  tab = open_on_phone(width, height)
  tab.click("Copy")
  fill(tab, [("X", "49")])
  tab.type("Selected", "Soap nozzle 1")
  tab
}

fn reach_the_way_back(tab: BrowserTab, by_report: Bool) {
  tab.press_in("Try", "enter")
  if by_report { hold_keys(tab, ["up"], 2s) } else { tab.press("p") }
}

test "whatever comes up under Back to editor, a second press there within 0.5 s does nothing" {
  set_time_limit(3m)
  (width, height) = each((800, 370), (568, 320), (360, 640), (390, 800), (1280, 800))
  by_report = each(true, false)
  tab = edit_a_short_bay(width, height)
  reach_the_way_back(tab, by_report)
  tab.press_in("Back to editor", "enter")
  before = tab.screen()

  // A second press may be a little off, and may still be down when the half second is over.
  for (share, pointer, gap, held_for, slip) in [
    (0.1, Pointer.finger, 200ms, 0s, xy(0, 0)),
    (0.5, Pointer.finger, 450ms, 100ms, xy(0, -12)),
    (0.9, Pointer.finger, 490ms, 0s, xy(10, 10)),
    (0.3, Pointer.mouse, 100ms, 0s, xy(0, 0)),
    (0.9, Pointer.mouse, 450ms, 100ms, xy(2, 2)),
  ] {
    reach_the_way_back(tab, by_report)
    spot = point_in(tab, "Back to editor", share)
    press_screen(tab, pointer, spot)
    wait(gap)
    press_screen(tab, pointer, spot + slip, held_for)
    wait_out_double_tap()
    expect (share, pointer, tab.screen()) == (share, pointer, before)
    expect tab.is_focused("The hall")
  }
}

test "keys work in the editor at once, and so does a press elsewhere, or after a key led back" {
  set_time_limit(2m)
  tab = edit_a_short_bay(800, 370)
  reach_the_way_back(tab, true)
  spot = point_in(tab, "Back to editor", 0.93)
  press_screen(tab, :finger, spot)
  tab.press("right")
  tab.tap("Water")
  expect tab.value("X") == "13.5" and tab.attribute("Water", "aria-pressed") == "true"

  wait_out_double_tap()
  reach_the_way_back(tab, true)
  tab.press_in("Back to editor", "enter")
  press_screen(tab, :finger, spot)
  expect tab.value("Reach") != "8"
}

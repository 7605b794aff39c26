// How a run and the menu fit on screens of every size.
import test_tabs { BoundingBox, BrowserTab, css, wait }
import ./driver { chosen, is_inside, open_on_phone, saved_text, twelve_bays }

with test_tabs

fn hall_height(tab: BrowserTab) -> F64 { tab.bounding_box(css("canvas")).height }

test "on a small phone, a trial has a hall, and a thumb can pause it and drive it out" {
  set_time_limit(3m)
  (width, height) = each((568, 320), (639, 360), (480, 300), (320, 480))
  screen = BoundingBox { x: 0, y: 0, width: F64(width), height: F64(height) }
  tab = open_on_phone(width, height)
  tab.tap("Copy")
  wait(600ms)
  tab.tap("Try")
  expect hall_height(tab) >= 150.0
  boxes = tab.bounding_boxes(css(".strip li, button"))
  expect boxes.size == 15 + 5 + 3 and boxes.all(box => is_inside(box, screen))

  wait(600ms)
  tab.tap("Pause")
  wait(600ms)
  tab.tap("Keep driving")
  tab.finger_down("Throttle", 20, 20)
  wait(6.5s)
  expect tab.texts(css(".verdict :is(h2, strong)")) == ["You missed 3 spots", "6.34 s"]
}

test "on a small phone, the menu has a hall that plays the demo, with no bays saved or with 12" {
  set_time_limit(3m)
  tab = open_on_phone(375, 553)
  if each(false, true) { tab.store(:local, "bays", saved_text(twelve_bays())) }
  for (width, height) in [(375, 553), (360, 640), (320, 568), (568, 320)] {
    tab.resize(width, height)
    expect (width, height, hall_height(tab) >= 120.0) == (width, height, true)
  }

  // By now, the demo's van has been through the soap.
  wait(2s)
  expect chosen(tab) == ["Learner Lane"] and tab.has_text(css(".coach"), "Demo:")
  expect tab.count(css(".strip .stage-soaped")) > 0
}

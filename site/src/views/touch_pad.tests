import test_tabs { BoundingBox, BrowserTab, css, wait }
import ../driver { drive_spotless, hold_keys, is_inside, open_on_phone, point_in, press_screen }
import ../driver { whole_screen }

with test_tabs

test "a phone has room for the game either way up, and a thumb can drive it" {
  set_time_limit(2m)
  (width, height) = each((360, 700), (800, 370))
  tab = open_on_phone(width, height)
  expect not tab.overflows_horizontally(css("html"))
  tab.tap("Drive")
  expect not tab.overflows_horizontally(css("html"))
  expect tab.bounding_box(css("canvas")).height > 220.0
  tab.finger_down("Throttle", 20, 20)
  wait(7s)
  expect tab.is_visible("You missed 3 spots")

  // The grille's warning is on the screen, and big enough to read.
  gauge = tab.bounding_box(css(".gauge"))
  expect gauge.width > 20.0 and gauge.height > 6.0 and gauge.y + gauge.height <= F64(height)
}

test "a control is let go when its finger slides off and lifts, or is interrupted" {
  tab = open_on_phone(390, 800)
  tab.tap("Drive")
  tab.finger_down("Steer left", 20, 20, finger: 1)
  tab.finger_down("Drift", 20, 20, finger: 2)
  wait(500ms)
  expect tab.texts(css(".held")) == ["←", "Drift"] and tab.is_visible("0.50 s")
  tab.finger_move("Steer left", 20, -200, finger: 1)
  tab.finger_up(finger: 1)
  expect tab.texts(css(".held")) == ["Drift"]
  tab.cancel_touch()
  expect tab.count(css(".held")) == 0
}

// Drives straight through Learner Lane, and lets go just as the report comes up.
fn drive_out(tab: BrowserTab) {
  tab.finger_down("Throttle", 20, 20)
  wait(6.4s)
  tab.finger_up()
}

test "a late tap for Drift doesn't dismiss the report" {
  set_time_limit(2m)
  tab = open_on_phone(800, 370)
  tab.tap("Drive")
  drift = point_in(tab, "Drift")
  drive_out(tab)
  press_screen(tab, :finger, drift)
  expect tab.is_visible("You missed 3 spots")
}

// Which of them is under a thumb depends on the screen, and on how many photos there are.
test "no button of the report takes a tap in its first half second, but each does after a second" {
  set_time_limit(2m)
  (button, title) = each(
    ("All bays", "Drift Through the Wash"),
    ("Wash again", "Learner Lane"),
    ("Next bay", "Lopsided"),
  )
  tab = open_on_phone(800, 370)
  tab.tap("Drive")
  drive_out(tab)
  wait(490ms)
  press_screen(tab, :finger, point_in(tab, button))
  expect tab.is_visible("You missed 3 spots")

  // Any sooner, and Stet would drop it as the second half of a double tap.
  wait(510ms)
  press_screen(tab, :finger, point_in(tab, button))
  expect tab.count(css("dialog")) == 0 and tab.texts(css("h1")) == [title]
}

// The part of the report that holds the photos, and that cuts them off if they scroll.
fn photo_frame(tab: BrowserTab) -> BoundingBox {
  tab.bounding_box(css("dialog > :is(.photo, :has(.photo))"))
}

fn expect_three_whole_photos(tab: BrowserTab) {
  photos = tab.bounding_boxes(css(".photo"))
  buttons = tab.bounding_boxes(css("dialog button"))
  expect photos.size == 3 and buttons.size == 3
  expect not photos.any(photo => buttons.any(button => button.overlaps(photo)))

  (frame, report) = (photo_frame(tab), tab.bounding_box(css("dialog")))
  expect photos.all(photo => is_inside(photo, frame))
  expect (photos + buttons).all(box => is_inside(box, report))
  expect is_inside(report, whole_screen(800, 370))

  // There's nothing to scroll.
  tab.press("end")
  wait(200ms)
  expect tab.bounding_boxes(css(".photo")) == photos
}

test "on a sideways phone, three photos and the buttons all show whole, even with a new best" {
  set_time_limit(2m)
  has_record = each(false, true)
  tab = open_on_phone(800, 370)
  if has_record {
    tab.store(:local, "records", `{"scores":{"learner":{"missed":9,"ticks":900}}}`)
  }

  tab.tap("Drive")
  drive_out(tab)
  expect tab.is_visible("New best") == has_record
  expect_three_whole_photos(tab)
}

// Scrolls down the report, and expects each photo to show whole on the way.
fn expect_a_clear_view_of_each_photo(tab: BrowserTab, screen: BoundingBox) {
  var seen = Set<Int>()
  for _ in 0..80 {
    (frame, report) = (photo_frame(tab), tab.bounding_box(css("dialog")))
    expect is_inside(report, screen)
    for button in tab.bounding_boxes(css("dialog button")) {
      expect is_inside(button, report) and not button.overlaps(frame)
    }

    photos = tab.bounding_boxes(css(".photo"))
    for index, photo in photos {
      if is_inside(photo, frame) and is_inside(photo, report) { seen.add(index) }
    }

    if seen.size == photos.size { break }
    tab.press("down")
    wait(200ms)
  }

  expect seen.size == tab.count(css(".photo"))
}

test "on any screen, each photo can be scrolled into full view, and no button lies over one" {
  set_time_limit(5m)
  photos = each(1, 3, 15)
  tab = open_on_phone(800, 370)
  if photos == 15 { tab.tap(css("strong", text: "Back to Front")) }
  tab.tap("Drive")
  if photos == 1 { drive_spotless(tab, :learner) } else { hold_keys(tab, ["up"], 6.4s) }
  expect tab.count(css(".photo")) == photos

  for (width, height) in [(800, 370), (568, 320), (360, 640), (1280, 800)] {
    tab.resize(width, height)
    tab.press("home")
    wait(200ms)
    screen = whole_screen(width, height)
    expect_a_clear_view_of_each_photo(tab, screen)
  }
}

import test_tabs { BoundingBox, BrowserTab, css, in_row, role, wait }
import ../driver { botched_wash, clock, drive, drive_spotless, hold_keys, is_inside, open_on_phone }
import ../driver { point_in, press_screen, start_driving, start_driving_in, whole_screen }

with test_tabs

test "the inspection pictures just the panels that the strip shows as unfinished" {
  tab = start_driving()
  hold_keys(tab, ["up"], 8s)
  expect tab.texts(css(".strip li")).filter(tile => not tile.ends_with("clean"))
    == ["Grille: needs scrub", "Left back door: needs scrub", "Right back door: needs scrub"]
  expect tab.texts(css("figcaption")) == [
    "Grille soapy, not scrubbed",
    "Left back door soapy, not scrubbed",
    "Right back door soapy, not scrubbed",
  ]
  expect tab.texts(css(".tally b, .verdict h2")) == ["12/15", "You missed 3 spots"]
  expect tab.texts(css(".verdict strong")) == [clock(tab)] and clock(tab) == "6.34 s"
  expect tab.is_visible(role(:img, "1 of 3 stars"))

  // The grille's photo has it in the ring, between two clean headlights.
  expect tab.attribute(css(".photo:first-child .subject"), "transform") == "translate(0 0)"
  expect tab.attribute(css(".photo:first-child .subject .paint"), "fill") == "#ff8fd0"
  expect tab.count(css(".photo:first-child .glint")) == 2
}

// The outline, the way round and the color of a picture of a panel.
fn look_of(tab: BrowserTab, art: fn(Str) -> Text) -> List<Text?> {
  [
    tab.attribute(art(".paint"), "d"),
    tab.attribute(art(".panel-art"), "transform"),
    tab.attribute(art(".paint"), "fill"),
  ]
}

// Each photo has the panel that it names in its ring, looking just as it does on the strip.
fn expect_photos_to_match_the_strip(tab: BrowserTab) {
  for index, title in tab.texts(css("figcaption b")) {
    subject = ".photo:nth-child({index + 1}) .subject"
    expect tab.attribute(css(subject), "transform") == "translate(0 0)"
    expect look_of(tab, part => css("{subject} {part}"))
      == look_of(tab, part => in_row("{title}:", css(part)))
  }
}

test "a botched wash's report says what's wrong with each spot" {
  set_time_limit(2m)
  tab = start_driving()
  drive(tab, botched_wash)
  expect tab.texts(css(".strip li")).filter(tile => not tile.ends_with("clean")) == [
    "Left wing: needs rinse",
    "Left sliding door: needs scrub",
    "Left wheel arch: needs soap",
    "Left tail: needs soap",
    "Left back door: needs scrub",
  ]
  expect tab.texts(css("figcaption")) == [
    "Left wing soapy, not rinsed",
    "Left sliding door soapy, not scrubbed",
    "Left wheel arch still muddy",
    "Left tail still muddy",
    "Left back door soapy, not scrubbed",
  ]
  expect tab.texts(css(".tally b, .verdict h2, .verdict strong"))
    == ["10/15", "You missed 5 spots", "8.73 s"]
  expect_photos_to_match_the_strip(tab)

  // The rest of the side is in the photo too, each panel in its own state.
  side = List.filled_by(5, i => css(".photo:first-child svg > g:nth-child({i + 1}) .paint"))
  expect side.map(paint => tab.attribute(paint, "fill") else "")
    == ["#fff0b3", "#2cc4f5", "#ff8fd0", "#805632", "#805632"]
}

test "a van that passes every machine by has all fifteen missed, and doesn't go on" {
  set_time_limit(2m)
  tab = start_driving_in(:backward)
  hold_keys(tab, ["up"], 6.5s)
  titles = [
    "Right tail", "Right wheel arch", "Right sliding door", "Right cab door", "Right wing",
    "Right headlight", "Grille", "Left headlight",
    "Left wing", "Left cab door", "Left sliding door", "Left wheel arch", "Left tail",
    "Left back door", "Right back door",
  ]
  expect tab.texts(css(".strip li")) == titles.map(title => "{title}: needs soap")
  expect tab.texts(css("figcaption")) == titles.map(title => "{title} still muddy")
  expect tab.texts(css(".tally b, .verdict h2, .verdict p"))
    == ["0/15", "You missed 15 spots", "Miss 3 or fewer for a star."]
  expect tab.is_visible(role(:img, "0 of 3 stars")) and tab.texts(css(".verdict .stars b")) == [""]
  expect tab.texts(css("dialog button")) == ["All bays", "Wash again"]
  expect_photos_to_match_the_strip(tab)
}

test "a spotless wash has no missed spots, and leads on to the next bay" {
  set_time_limit(5m)
  tab = start_driving()
  drive_spotless(tab, :learner)
  expect tab.texts(css(".verdict h2, .verdict strong")) == ["Spotless!", "6.78 s"]
  expect tab.is_visible(role(:img, "3 of 3 stars")) and tab.count(css(".ring")) == 0

  tab.click("Next bay")
  expect tab.texts(css("h1, .tally b")) == ["Lopsided", "0/15"]
  drive_spotless(tab, :lopsided)
  expect tab.texts(css(".verdict h2, .verdict strong")) == ["Spotless!", "13.76 s"]
}

test "a late handbrake doesn't dismiss the report, and a held key doesn't outlast it" {
  tab = start_driving()
  tab.key_down("up")
  wait(7s)
  tab.press("space")
  expect tab.is_visible("Wash again")
  tab.press("r")
  wait(1s)
  expect clock(tab) == "0.00 s" and not tab.is_visible("Wash again")
}

// Drives straight through Learner Lane, and lets go just as the report comes up.
fn drive_out(tab: BrowserTab) {
  tab.finger_down("Throttle", 20, 20)
  wait(6.4s)
  tab.finger_up()
}

test "a late tap for Drift doesn't dismiss the report" {
  set_time_limit(2m)
  tab = open_on_phone(800, 370)
  tab.tap("Drive")
  drift = point_in(tab, "Drift")
  drive_out(tab)
  press_screen(tab, :finger, drift)
  expect tab.is_visible("You missed 3 spots")
}

// Which of them is under a thumb depends on the screen, and on how many photos there are.
test "no button of the report takes a tap in its first half second, but each does after a second" {
  set_time_limit(2m)
  (button, title) = each(
    ("All bays", "Drift Through the Wash"),
    ("Wash again", "Learner Lane"),
    ("Next bay", "Lopsided"),
  )
  tab = open_on_phone(800, 370)
  tab.tap("Drive")
  drive_out(tab)
  wait(490ms)
  press_screen(tab, :finger, point_in(tab, button))
  expect tab.is_visible("You missed 3 spots")

  // Any sooner, and Stet would drop it as the second half of a double tap.
  wait(510ms)
  press_screen(tab, :finger, point_in(tab, button))
  expect tab.count(css("dialog")) == 0 and tab.texts(css("h1")) == [title]
}

// The part of the report that holds the photos, and that cuts them off if they scroll.
fn photo_frame(tab: BrowserTab) -> BoundingBox {
  tab.bounding_box(css("dialog > :is(.photo, :has(.photo))"))
}

fn expect_three_whole_photos(tab: BrowserTab) {
  photos = tab.bounding_boxes(css(".photo"))
  buttons = tab.bounding_boxes(css("dialog button"))
  expect photos.size == 3 and buttons.size == 3
  expect not photos.any(photo => buttons.any(button => button.overlaps(photo)))

  (frame, report) = (photo_frame(tab), tab.bounding_box(css("dialog")))
  expect photos.all(photo => is_inside(photo, frame))
  expect (photos + buttons).all(box => is_inside(box, report))
  expect is_inside(report, whole_screen(800, 370))

  // There's nothing to scroll.
  tab.press("end")
  wait(200ms)
  expect tab.bounding_boxes(css(".photo")) == photos
}

test "on a sideways phone, three photos and the buttons all show whole, even with a new best" {
  set_time_limit(2m)
  has_record = each(false, true)
  tab = open_on_phone(800, 370)
  if has_record {
    tab.store(:local, "records", `{"scores":{"learner":{"missed":9,"ticks":900}}}`)
  }

  tab.tap("Drive")
  drive_out(tab)
  expect tab.is_visible("New best") == has_record
  expect_three_whole_photos(tab)
}

// Scrolls down the report, and expects each photo to show whole on the way.
fn expect_a_clear_view_of_each_photo(tab: BrowserTab, screen: BoundingBox) {
  var seen = Set<Int>()
  for _ in 0..80 {
    (frame, report) = (photo_frame(tab), tab.bounding_box(css("dialog")))
    expect is_inside(report, screen)
    for button in tab.bounding_boxes(css("dialog button")) {
      expect is_inside(button, report) and not button.overlaps(frame)
    }

    photos = tab.bounding_boxes(css(".photo"))
    for index, photo in photos {
      if is_inside(photo, frame) and is_inside(photo, report) { seen.add(index) }
    }

    if seen.size == photos.size { break }
    tab.press("down")
    wait(200ms)
  }

  expect seen.size == tab.count(css(".photo"))
}

test "on any screen, each photo can be scrolled into full view, and no button lies over one" {
  set_time_limit(5m)
  photos = each(1, 3, 15)
  tab = open_on_phone(800, 370)
  if photos == 15 { tab.tap(css("strong", text: "Back to Front")) }
  tab.tap("Drive")
  if photos == 1 { drive_spotless(tab, :learner) } else { hold_keys(tab, ["up"], 6.4s) }
  expect tab.count(css(".photo")) == photos

  for (width, height) in [(800, 370), (568, 320), (360, 640), (1280, 800)] {
    tab.resize(width, height)
    tab.press("home")
    wait(200ms)
    screen = whole_screen(width, height)
    expect_a_clear_view_of_each_photo(tab, screen)
  }
}

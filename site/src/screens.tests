// How a run and the menu fit on screens of every size.
import random
import test_tabs { BoundingBox, BrowserTab, css, wait }
import ./driver { choose, chosen, hold_keys, is_inside, misplaced, open_game, open_on_phone }
import ./driver { saved_text, spotless, twelve_bays, wait_out_double_tap, whole_screen }
import ./rules/plan { empty_plan }

with test_tabs

fn hall_height(tab: BrowserTab) -> F64 { tab.bounding_box(css("canvas")).height }

test "on a small phone, a trial has a hall, and a thumb can pause it and drive it out" {
  set_time_limit(3m)
  (width, height) = each((568, 320), (639, 360), (480, 300), (320, 480))
  screen = whole_screen(width, height)
  tab = open_on_phone(width, height)
  tab.tap("Copy")
  wait_out_double_tap()
  tab.tap("Try")
  expect hall_height(tab) >= 150.0
  boxes = tab.bounding_boxes(css(".strip li, button"))
  expect boxes.size == 15 + 5 + 3 and boxes.all(box => is_inside(box, screen))

  wait_out_double_tap()
  tab.tap("Pause")
  wait_out_double_tap()
  tab.tap("Keep driving")
  tab.finger_down("Throttle", 20, 20)
  wait(6.5s)
  expect tab.texts(css(".verdict :is(h2, strong)")) == ["You missed 3 spots", "6.34 s"]
}

test "on a small phone, the menu has a hall that plays the demo, with no bays saved or with 12" {
  set_time_limit(3m)
  tab = open_on_phone(375, 553)
  if each(false, true) { tab.store(:local, "bays", saved_text(twelve_bays())) }
  for (width, height) in [(375, 553), (360, 640), (320, 568), (568, 320)] {
    tab.resize(width, height)
    expect (width, height, hall_height(tab) >= 120.0) == (width, height, true)
  }

  // By now, the demo's van has been through the soap.
  wait(2s)
  expect chosen(tab) == ["Learner Lane"] and tab.has_text(css(".coach"), "Demo:")
  expect tab.count(css(".strip .stage-soaped")) > 0
}

// The widths and heights where the styles change, and then sizes at random. All are at least 320 by
// 480, or 480 by 300.
fn sizes() -> List<(Int, Int)> {
  widths = [320, 360, 480, 639, 640, 768, 1040, 1920]
  edges = widths.flat_map(width => [300, 479, 480, 576, 640].map(height => (width, height)))
  var dice = random.new(1)
  drawn = List.filled_by(30, _ => (320 + dice.below(500), 300 + dice.below(400)))
  (edges + drawn).filter(((width, height)) => width >= 480 or height >= 480)
}

fn at_every_size(tab: BrowserTab, flaws: fn(BoundingBox) -> List<Text>) {
  for (width, height) in sizes() {
    tab.resize(width, height)
    found = flaws(whole_screen(width, height))
    expect (width, height, found) == (width, height, [])
  }
}

fn flaws_of_a_run(tab: BrowserTab, screen: BoundingBox) -> List<Text> {
  (hall, tiles) = (tab.bounding_box(css("canvas")), tab.bounding_boxes(css(".strip li")))
  var found = misplaced(tab.bounding_boxes(css("button, .briefing, .strip li > svg")), screen)
  if hall.height < 150.0 or not is_inside(hall, screen) { found.push("the hall is {hall}") }
  if tiles.count(tile => is_inside(tile, screen)) != 15 { found.push("the strip is cut off") }
  if not is_inside(tab.bounding_box(css("html")), screen) { found.push("the page scrolls") }
  found
}

// These have the longest hint, the longest name, and a heading that's never hidden.
type Outing = burst_main | long_name | trial

fn set_out(tab: BrowserTab, outing: Outing) {
  name = "W".repeat(24)
  tab.store(:local, "bays", saved_text([(name, empty_plan)]))
  choose(tab, if outing == :burst_main { "Burst Main" } else { name })
  if outing == :trial { tab.click("Edit") }
  tab.press_in(if outing == :trial { "Try" } else { "Drive" }, "enter")
}

fn open_with_touch(has_touch: Bool) -> BrowserTab {
  if has_touch { open_on_phone(1280, 800) } else { open_game() }
}

test "at every size, a run has its hall, its whole strip and each of its buttons in view" {
  set_time_limit(5m)
  tab = open_with_touch(each(true, false))
  set_out(tab, each(Outing.all))
  at_every_size(tab, screen => flaws_of_a_run(tab, screen))
}

test "at every size, so does a long run, and its pause and its report have their buttons in view" {
  set_time_limit(5m)
  tab = open_with_touch(each(true, false))
  tab.click("Copy")
  tab.press_in("Try", "enter")
  hold_keys(tab, ["up"], 100ms)
  wait(5s)
  hold_keys(tab, ["up"], 5.9s)
  expect tab.texts(css(".dashboard b")) == ["11.00 s", "12/15"]
  at_every_size(tab, screen => flaws_of_a_run(tab, screen))

  tab.press("p")
  at_every_size(tab, screen => misplaced(tab.bounding_boxes(css("dialog button")), screen))
  tab.press("p")
  hold_keys(tab, ["up"], 1s)
  expect tab.is_visible("Wash again")
  at_every_size(tab, screen => misplaced(tab.bounding_boxes(css("dialog button")), screen))
}

// The menu may scroll down, but not sideways.
fn flaws_of_the_menu(tab: BrowserTab) -> List<Text> {
  parts = css(".menu h1, .bays button, .mine-bar > *, .start, .coach, canvas, .strip")
  var found = misplaced(tab.bounding_boxes(parts), tab.bounding_box(css("main")))
  if hall_height(tab) < 120.0 { found.push("the hall is {hall_height(tab)} high") }
  if tab.overflows_horizontally(css("html")) { found.push("the page scrolls sideways") }
  found
}

test "at every size, the menu has a hall, however many bays are saved" {
  set_time_limit(5m)
  count = each(0, 1, 12)
  tab = open_on_phone(1280, 800)
  tab.store(:local, "bays", saved_text(twelve_bays()[..count], List.filled(count, spotless)))

  // A bay of the player's own has more buttons, and most of all once it can be shared.
  if count == 12 { choose(tab, "Bay 12") }
  expect tab.is_visible("Share") == (count == 12)
  at_every_size(tab, _ => flaws_of_the_menu(tab))
}

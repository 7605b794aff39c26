import test_tabs { css, wait }
import ../driver { botched_wash, drive, panels_on_canvas, replay, start_driving }

with test_tabs

test "on a van that's turned and unevenly washed, each panel is in its place and its color" {
  set_time_limit(2m)
  run = replay(:learner, botched_wash)

  // A van that's level, or alike on both sides, would look the same if it were drawn mirrored.
  expect (2.0 * run.van.heading).sin().abs() > 0.5
  expect run.body.stage(:left_tail) != run.body.stage(:right_tail)

  tab = start_driving()
  drive(tab, botched_wash)
  wait(200ms)
  expect panels_on_canvas(tab, run.van) == tab.texts(css(".strip li")).sorted()
}

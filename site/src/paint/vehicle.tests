import test_tabs { TestColor, css, wait }
import ../driver { botched_wash, color_on_floor, drive, start_driving }
import ../rules/demo
import ../rules/run { Run }

with test_tabs

// A bare spot of each panel's paint, in meters ahead and to the right of the van's middle.
const spots = [
  ("Right tail", -1.87, 0.87), ("Left tail", -1.87, -0.87),
  ("Right wheel arch", -1.02, 0.87), ("Left wheel arch", -1.02, -0.87),
  ("Right sliding door", -0.17, 0.87), ("Left sliding door", -0.17, -0.87),
  ("Right cab door", 0.68, 0.87), ("Left cab door", 0.68, -0.87),
  ("Right wing", 1.53, 0.87), ("Left wing", 1.53, -0.87),
  ("Right headlight", 2.15, 0.62), ("Left headlight", 2.15, -0.62),
  ("Right back door", -2.3, 0.43), ("Left back door", -2.3, -0.43),
  ("Grille", 2.3, 0.0),
]

fn words_for(color: TestColor) -> Text {
  match (color.r, color.g, color.b) {
    (0x80, 0x56, 0x32) => "needs soap"
    (0xff, 0x8f, 0xd0) => "needs scrub"
    (0xff, 0xf0, 0xb3) => "needs rinse"
    (0x2c, 0xc4, 0xf5) => "clean"
    else => "not paint: {color}"
  }
}

test "on a van that's turned and unevenly washed, each panel is in its place and its color" {
  set_time_limit(2m)
  var run = Run(:learner)
  for move in botched_wash.bytes {
    for _ in 0..demo.ticks_a_move { run.tick(demo.controls_for(move)) }
  }

  // A van that's level, or alike on both sides, would look the same if it were drawn mirrored.
  Van { position, heading, .. } = run.van
  expect (2.0 * heading).sin().abs() > 0.5
  expect run.body.stage(:left_tail) != run.body.stage(:right_tail)

  tab = start_driving()
  drive(tab, botched_wash)
  wait(200ms)
  drawn = spots.map(((title, ahead, right)) => {
    x = position.x + ahead * heading.cos() - right * heading.sin()
    y = position.y + ahead * heading.sin() + right * heading.cos()
    "{title}: {words_for(color_on_floor(tab, x, y))}"
  })

  expect drawn.sorted() == tab.texts(css(".strip li")).sorted()
}

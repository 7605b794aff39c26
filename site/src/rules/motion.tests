import ./barriers { spray_barriers, van_barriers }
import ./bays { Bay }
import ./contact { Brush }
import ./demo
import ./plan { Plan, empty_plan, place, with_piece }
import ./run { Percent, Run, empty_hall, only_move, parked_among, put_van, run_in }
import ./shapes { Segment }
import ./vector { toward, xy }

fn is_within(van: Van, point: Vector) -> Bool {
  not Panel.all.any(panel => panel.edge(van.pose()).faces(point))
}

// This walks round the van, and shares none of contact.stet's geometry.
fn expect_no_overlap(van: Van, solid: Solid) {
  expect not is_within(van, solid.spine.nearest_to(van.position))
  for panel in Panel.all {
    Segment { from, to } = panel.edge(van.pose())
    for step in 0..8 {
      expect solid.distance_to(from + (to - from) * (F64(step) / 8.0)) > -0.051
    }
  }
}

test "each built-in bay starts the van clear, with every mouth outside it" {
  run = Run(each(Bay.all))
  expect is_van_clear(run.van.pose(), van_barriers(run.layout))
  expect run.layout.nozzles.all(nozzle => not is_within(run.van, nozzle.position))
}

// This is in m/s, and is here to catch a bounce or a kick that gives the van too much. The engine
// alone reaches about 10, and with the brushes' help, a search of the test's drives of eight moves
// found 13.3. It's no rule of the game: a longer drive can pass it, and so can a player's own bay.
const runaway_speed = 14.0

test "however it's driven, the van stays out of the walls" (bay: Bay, moves: [Controls; 8]) {
  set_time_limit(2m)
  var run = Run(bay)
  barriers = van_barriers(run.layout)
  for controls in moves {
    for tick in 0..120 {
      only_move(edit run, if tick < 60 { Controls { pedal: 1 } } else { controls })
    }

    corners = Panel.all.map(panel => run.van.pose().to_world(panel.corner()))
    expect barriers.all(solid => corners.all(corner => solid.distance_to(corner) > -0.1))
    expect barriers.all(solid => solid.distance_to(run.van.position) > 1.1)
    expect run.van.velocity.length() < runaway_speed
    if run.is_over() { return }
    expect run.van.position.x > 0.0 and 0.0 < run.van.position.y < 24.0
  }
}

test "a pirouette between the pillar and the soap doesn't leave the van stuck on the pillar" {
  var run = Run(:backward)
  barriers = van_barriers(run.layout)
  for move in "wwwwwwwwwwwwwwwqwwqwqwqwEEEEEEEEEE".bytes {
    for _ in 0..demo.ticks_a_move { run.tick(demo.controls_for(move)) }
    for solid in barriers { expect_no_overlap(run.van, solid) }
  }

  expect (run.van.position - xy(49.3, 7)).length() < 2.0
  expect not is_within(run.van, xy(47.5, 7))

  for _ in 0..300 { run.tick(Controls { pedal: -1 }) }
  expect (run.van.position - xy(47.5, 7)).length() > 4.0
}

test "a van that's driven straight at a nozzle stops 20 cm short, with just its front soaped" {
  var run = Run.in_design(with_piece(empty_plan, :nozzle(place(30, 12), :soap, 180, 56, 160)))
  for _ in 0..720 { run.tick(Controls { pedal: 1 }) }
  expect (run.van.position - xy(27.1, 12)).length() < 0.005
  expect Panel.all.filter(panel => run.body.stage(panel) != :muddy)
    == [:right_headlight, :grille, :left_headlight]
  expect run.body.missed().count(panel => run.body.stage(panel) == :soaped) == 3
}

test "a slide into Learner Lane's soap never gets its mouth inside the van" {
  var run = Run(:learner), has_hit = false
  for tick in 0..1000 {
    is_sliding = 180 <= tick < 240
    run.tick(Controls {
      pedal: 1,
      steering: if is_sliding { -1 } else { 0 },
      handbrake: is_sliding,
    })

    expect (run.ticks, is_within(run.van, xy(13, 6))) == (run.ticks, false)
    if run.impact > 0.0 and (run.van.position - xy(13, 6)).length() < 3.2 { has_hit = true }
  }

  expect has_hit
}

// It stands `along` the parked van's side, with up to half a meter to spare. It's a pillar, or the
// end of a wall that leads away from the van, or a wall that runs beside it.
type Shape = round | end_on | side_on
data Neighbor { shape: Shape, along: Percent, gap: Percent, girth: Percent }

fn Neighbor.solid(self, side: F64) -> Solid {
  radius = 0.35 + F64(@girth) / 200.0
  near = xy(17.5 + F64(@along) / 20.0, 12.0 + side * (1.25 + radius + F64(@gap) / 200.0))
  spine = match @shape {
    :round => Segment { from: near, to: near }
    :end_on => Segment { from: near, to: near + xy(0, side * 6.0) }
    :side_on => Segment { from: near - xy(8, 0), to: near + xy(8, 0) }
  }

  Solid { spine, radius }
}

test "a tight spot holds the van, however it twists" (sides: [Neighbor; 2], moves: [Controls; 2]) {
  set_time_limit(2m)
  obstacles = [sides[0].solid(-1.0), sides[1].solid(1.0)]
  for steering in [-1, 1] {
    var run = run_in(Layout { ..empty_hall, obstacles })
    for controls in [Controls { pedal: 1, steering, handbrake: true }, moves[0], moves[1]] {
      for tick in 1..=150 {
        only_move(edit run, controls)
        if tick % 10 != 0 { continue }
        for solid in obstacles { expect_no_overlap(run.van, solid) }
      }
    }
  }
}

// The van flies at a nozzle from anywhere in front of it, at up to 40 m/s. That's far faster than
// it can be driven, and would take it clean past the mouth's edge in one tick.
data Crash { bearing: Percent, heading: Percent, speed: Percent, spin: Percent, controls: Controls }

test "however the van hits a nozzle, the mouth stays outside and its jets wet what they meet" (
  crash: Crash,
) {
  set_time_limit(2m)
  nozzle = Nozzle { liquid: :water, position: xy(26, 12), aim: 0 }
  away = toward((F64(crash.bearing) * 1.6 - 80.0).to_radians())
  var run = parked_among([nozzle], [])
  put_van(edit run, Van {
    position: nozzle.position + away * 3.6,
    heading: (F64(crash.heading) * 3.6).to_radians(),
    velocity: away * F64(crash.speed) * -0.4,
    spin: F64(crash.spin) / 5.0 - 10.0,
  })

  for _ in 0..40 {
    only_move(edit run, crash.controls)
    jets = nozzle.jets(run.van.pose(), spray_barriers(run.layout)[0])
    expect not is_within(run.van, nozzle.position)
    expect jets.all(jet => jet.length == nozzle.reach or jet.panel is not none)
  }
}

test "the van can't drive through a post, a brush's shaft or a wall, but can through the door" {
  post = Nozzle { liquid: :water, position: xy(30.7, 12), aim: 0 }
  brush = Brush { center: xy(30, 12), turning: :clockwise, radius: 0.41 }
  (layout, furthest) = each(
    (Layout { ..empty_hall, nozzles: [post] }, 26.7),
    (Layout { ..empty_hall, brushes: [brush] }, 26.9),
    (Layout { ..empty_hall, exit: xy(52, 4) }, 48.95),
    (Layout { ..empty_hall, exit: xy(52, 20) }, 48.95),
    (empty_hall, 52.0),
  )

  var run = run_in(layout)
  for _ in 0..600 {
    if run.impact == 0.0 { run.tick(Controls { pedal: 1 }) }
  }

  expect run.van.position.x.is_near(furthest, 0.1) and run.is_over() == (furthest == 52.0)
}

// Two rows of eleven brushes, which fling the van east far faster than it can be driven.
fn catapult() -> List<Brush> {
  List.filled_by(11, i => 20.0 + F64(i)).flat_map(x => [
    Brush { center: xy(x, 10.5), turning: :counterclockwise },
    Brush { center: xy(x, 14), turning: :clockwise },
  ])
}

test "brushes can't fling the van through a wall, or leave it astride a shaft" {
  set_time_limit(2m)
  spine = Segment { from: xy(32, 0), to: xy(34, 24) }
  wall = Solid { spine, radius: 0.35 }
  layout = Layout { ..empty_hall, start: xy(4, 12), brushes: catapult(), obstacles: [wall] }
  var run = run_in(layout), fastest = 0.0
  barriers = van_barriers(layout)
  moves = "wwwwwwwwwwwwwwwwxxEE"
  for tick in 0..moves.size * demo.ticks_a_move {
    only_move(edit run, demo.controls_for(moves[tick / demo.ticks_a_move]))
    fastest = max(fastest, run.van.velocity.length())
    for solid in barriers { expect_no_overlap(run.van, solid) }
    expect not Panel.all.any(panel => spine.faces(run.van.pose().to_world(panel.corner())))
  }

  expect fastest > 30.0
}

test "a wall at any angle stops a van at any speed up to 100 m/s" (crash: Crash) {
  set_time_limit(2m)
  along = toward((F64(crash.bearing) * 3.6).to_radians())
  spine = Segment { from: xy(26, 12) - along * 11.0, to: xy(26, 12) + along * 11.0 }
  wall = Solid { spine, radius: 0.35 }
  var run = run_in(Layout { ..empty_hall, obstacles: [wall] })
  put_van(edit run, Van {
    position: spine.middle() + spine.normal() * 3.6,
    heading: (F64(crash.heading) * 3.6).to_radians(),
    velocity: spine.normal() * -F64(crash.speed),
    spin: F64(crash.spin) / 2.0 - 25.0,
  })

  for _ in 0..15 {
    only_move(edit run, crash.controls)
    expect_no_overlap(run.van, wall)
    expect spine.faces(run.van.position)
  }
}

test "in any bay that can be saved, the van starts clear and stays in the hall" (
  plan: Plan,
  moves: [Controls; 4],
) {
  set_time_limit(2m)

  // Few generated plans have no fault, so the pieces that are at fault are left out.
  start = if plan.faults().has(:van_outside) { place(26, 12) } else { plan.start }
  bare = Plan { ..plan, start, pieces: [] }
  pieces = plan.pieces.filter(piece => with_piece(bare, piece).faults().is_empty())
  var run = Run.in_design(Plan { ..bare, pieces })
  barriers = van_barriers(run.layout)
  expect is_van_clear(run.van.pose(), barriers)
  expect are_mouths_outside(run.van.pose(), run.layout.nozzles)
  for controls in moves {
    for tick in 0..100 {
      if run.is_over() { return }
      only_move(edit run, if tick < 50 { Controls { pedal: 1 } } else { controls })
    }

    for solid in barriers { expect_no_overlap(run.van, solid) }
    expect run.van.position.x > 0.0 and 0.0 < run.van.position.y < 24.0
  }
}

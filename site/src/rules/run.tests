// Only this file can reach inside a Run, so it also sets runs up for the tests of a tick's steps.
import ./coat { Stage }
import ./demo
import ./plan { Piece, Plan, empty_plan, place, plan_of, with_piece }
import ./shapes { Segment, pillar }
import ./vector { toward }

// The van starts at (20, 12), pointing east.
pub const empty_hall = Layout { start: xy(20, 12), exit: xy(52, 12), nozzles: [], brushes: [] }

pub fn run_in(layout: Layout) -> Run { Run.laid_out(layout) }

pub fn parked_among(nozzles: [Nozzle], brushes: [Brush]) -> Run {
  Run.laid_out(Layout { ..empty_hall, nozzles, brushes })
}

// This is 5 m from the parked van's left side, and can wet all of it.
pub const on_the_left = Nozzle { liquid: :soap, position: xy(19.8, 5.75), aim: 90 }

pub fn straight_on(bay: Bay, until_x: F64) -> Run {
  var run = Run(bay)
  for _ in 0..1500 {
    if run.van.position.x < until_x { run.tick(Controls { pedal: 1 }) }
  }

  run
}

// Gives every panel the treatments that take it to a stage.
pub fn bring_to(edit run: Run, stage: Stage) {
  for treatment in [Treatment.soap, :scrub, :rinse][..Int(stage)] {
    for panel in Panel.all {
      for _ in 0..12 { run.body.treat(panel, treatment) }
    }
  }
}

// The clock is started by hand, so that the van needn't move.
pub fn stand(edit run: Run, ticks: Int) {
  run.ticks += 1
  for _ in 0..ticks { run.tick(Controls {}) }
}

pub fn put_van(edit run: Run, van: Van) {
  run.van = van
  run.aim_nozzles()
}

pub fn wetted(run: Run) -> List<Panel> {
  Panel.all.filter(panel => run.fans.any(fan => fan.jets.any(jet => jet.panel == panel)))
}

pub type Percent = Int where 0 <= it <= 100

test "the clock waits for the pedal, and nothing touches the van at the start" {
  var run = Run(each(Bay.all))
  expect run.is_van_clear()
    and run.layout.nozzles.all(nozzle => not is_within(run.van, nozzle.position))
  run.tick(Controls { steering: 1, handbrake: true })
  expect run.ticks == 0
  run.tick(Controls { pedal: -1 })
  for _ in 0..50 { run.tick(Controls {}) }
  expect run.ticks == 51 and Panel.all.all(panel => run.body.stage(panel) == :muddy)
}

test "driving straight through Learner Lane washes the sides, and misses both ends" {
  expect straight_on(:learner, 20.0).body.stage(:left_cab_door) == :soaped
  expect straight_on(:learner, 34.0).body.stage(:left_cab_door) == :scrubbed
  run = straight_on(:learner, 99.0)
  expect run.is_over()
  expect run.body.missed() == [:grille, :left_back_door, :right_back_door]
}

test "a soapy van drips a slippery trail, and a rinsed one doesn't" {
  floor = straight_on(:learner, 99.0).floor
  expect floor.grip_at(xy(22, 13.25)) < 0.9
  expect floor.grip_at(xy(22, 16)) == 1.0 and floor.grip_at(xy(49, 13.25)) == 1.0
}

test "spinning in the soap makes a puddle under the tires" {
  var run = straight_on(:learner, 9.5)
  expect run.grip().rear == 1.0
  for _ in 0..400 {
    run.tick(Controls { pedal: 1, steering: 1, handbrake: true })
  }

  expect Panel.all.all(panel => run.body.stage(panel) == :soaped)
  expect run.grip().front < 0.7 and run.grip().rear < 0.7
}

test "however it's driven, the van stays out of the walls" (bay: Bay, moves: [Controls; 8]) {
  set_time_limit(2m)
  var run = Run(bay)
  for controls in moves {
    for tick in 0..120 {
      run.move_van(if tick < 60 { Controls { pedal: 1 } } else { controls })
    }

    corners = Panel.all.map(panel => run.van.pose().to_world(panel.corner()))
    expect run.stops_van.all(solid => corners.all(corner => solid.distance_to(corner) > -0.1))
    expect run.stops_van.all(solid => solid.distance_to(run.van.position) > 1.1)
    expect run.van.velocity.length() < 14.0
    if run.is_over() { return }
    expect run.van.position.x > 0.0 and 0.0 < run.van.position.y < 24.0
  }
}

fn is_within(van: Van, point: Vector) -> Bool {
  not Panel.all.any(panel => panel.edge(van.pose()).faces(point))
}

test "a pirouette between the pillar and the soap doesn't leave the van stuck on the pillar" {
  var run = Run(:backward)
  for move in "wwwwwwwwwwwwwwwqwwqwqwqwEEEEEEEEEE".bytes {
    for _ in 0..demo.ticks_a_move { run.tick(demo.controls_for(move)) }
    for solid in run.stops_van { expect_no_overlap(run.van, solid) }
  }

  expect (run.van.position - xy(49.3, 7)).length() < 2.0
  expect not is_within(run.van, xy(47.5, 7))

  for _ in 0..300 { run.tick(Controls { pedal: -1 }) }
  expect (run.van.position - xy(47.5, 7)).length() > 4.0
}

test "a van that's driven straight at a nozzle stops 20 cm short, with just its front soaped" {
  var run = Run.in_design(with_piece(empty_plan, :nozzle(place(30, 12), :soap, 180, 56, 160)))
  for _ in 0..720 { run.tick(Controls { pedal: 1 }) }
  expect (run.van.position - xy(27.1, 12)).length() < 0.005
  expect Panel.all.filter(panel => run.body.stage(panel) != :muddy)
    == [:right_headlight, :grille, :left_headlight]
  expect run.body.missed().count(panel => run.body.stage(panel) == :soaped) == 3
}

test "a slide into Learner Lane's soap never gets its mouth inside the van" {
  var run = Run(:learner), has_hit = false
  for tick in 0..1000 {
    is_sliding = 180 <= tick < 240
    run.tick(Controls {
      pedal: 1,
      steering: if is_sliding { -1 } else { 0 },
      handbrake: is_sliding,
    })

    expect (run.ticks, is_within(run.van, xy(13, 6))) == (run.ticks, false)
    if run.impact > 0.0 and (run.van.position - xy(13, 6)).length() < 3.2 { has_hit = true }
  }

  expect has_hit
}

// It stands `along` the parked van's side, with up to half a meter to spare. It's a pillar, or the
// end of a wall that leads away from the van, or a wall that runs beside it.
type Shape = round | end_on | side_on
data Neighbor { shape: Shape, along: Percent, gap: Percent, girth: Percent }

fn Neighbor.solid(self, side: F64) -> Solid {
  radius = 0.35 + F64(@girth) / 200.0
  near = xy(17.5 + F64(@along) / 20.0, 12.0 + side * (1.25 + radius + F64(@gap) / 200.0))
  spine = match @shape {
    :round => Segment { from: near, to: near }
    :end_on => Segment { from: near, to: near + xy(0, side * 6.0) }
    :side_on => Segment { from: near - xy(8, 0), to: near + xy(8, 0) }
  }

  Solid { spine, radius }
}

// This walks round the van, and shares none of contact.stet's geometry.
fn expect_no_overlap(van: Van, solid: Solid) {
  expect not is_within(van, solid.spine.nearest_to(van.position))
  for panel in Panel.all {
    Segment { from, to } = panel.edge(van.pose())
    for step in 0..8 {
      expect solid.distance_to(from + (to - from) * (F64(step) / 8.0)) > -0.051
    }
  }
}

test "a tight spot holds the van, however it twists" (sides: [Neighbor; 2], moves: [Controls; 2]) {
  set_time_limit(2m)
  obstacles = [sides[0].solid(-1.0), sides[1].solid(1.0)]
  for steering in [-1, 1] {
    var run = Run.laid_out(Layout { ..empty_hall, obstacles })
    for controls in [Controls { pedal: 1, steering, handbrake: true }, moves[0], moves[1]] {
      for tick in 1..=150 {
        run.move_van(controls)
        if tick % 10 != 0 { continue }
        for solid in obstacles { expect_no_overlap(run.van, solid) }
      }
    }
  }
}

// The van flies at a nozzle from anywhere in front of it, at up to 40 m/s. That's far faster than
// it can be driven, and would take it clean past the mouth's edge in one tick.
data Crash { bearing: Percent, heading: Percent, speed: Percent, spin: Percent, controls: Controls }

test "however the van hits a nozzle, the mouth stays outside and its jets wet what they meet" (
  crash: Crash,
) {
  set_time_limit(2m)
  nozzle = Nozzle { liquid: :water, position: xy(26, 12), aim: 0 }
  away = toward((F64(crash.bearing) * 1.6 - 80.0).to_radians())
  var run = parked_among([nozzle], [])
  run.van = Van {
    position: nozzle.position + away * 3.6,
    heading: (F64(crash.heading) * 3.6).to_radians(),
    velocity: away * F64(crash.speed) * -0.4,
    spin: F64(crash.spin) / 5.0 - 10.0,
  }

  for _ in 0..40 {
    run.move_van(crash.controls)
    run.aim_nozzles()
    expect not is_within(run.van, nozzle.position)
    expect run.fans[0].jets.all(jet => jet.length == nozzle.reach or jet.panel is not none)
  }
}

fn left_side_after_a_second(liquid: Liquid, stage: Stage) -> Stage {
  // The first nozzle reaches nothing, and mustn't lend its liquid to the second.
  idle = Nozzle { liquid: if liquid == :soap { :mud } else { :soap }, position: xy(5, 5), aim: 0 }
  var run = parked_among([idle, Nozzle { ..on_the_left, liquid }], [])
  bring_to(edit run, stage)
  stand(edit run, 100)
  left = run.body.stage(:left_cab_door)
  expect Panel.all.all(
    panel => run.body.stage(panel) == if panel.side == :left { left } else { stage }
  )
  left
}

test left_side_after_a_second {
  :soap, :muddy     => :soaped
  :soap, :soaped    => :soaped
  :soap, :scrubbed  => :scrubbed
  :soap, :clean     => :clean
  :water, :muddy    => :muddy
  :water, :soaped   => :muddy
  :water, :scrubbed => :clean
  :water, :clean    => :clean
  :mud, :muddy      => :muddy
  :mud, :soaped     => :muddy
  :mud, :scrubbed   => :muddy
  :mud, :clean      => :muddy
}

test "each nozzle gives a panel one dose a tick, however many of its jets land there" {
  (nozzles, ticks) = each((1, 12), (2, 6))
  var run = parked_among(List.filled(nozzles, on_the_left), [])
  stand(edit run, ticks - 1)
  expect run.body.stage(:left_sliding_door) == :muddy and run.changed.is_empty()
  stand(edit run, 1)
  expect run.body.stage(:left_sliding_door) == :soaped and run.changed == wetted(run)
  stand(edit run, 1)
  expect run.changed.is_empty()
}

test "both of the leaks in Burst Main muddy a clean van" {
  (position, panel) =
    each((xy(45.5, 12), Panel.left_sliding_door), (xy(29, 17), Panel.right_sliding_door))
  var run = Run(:burst)
  run.van.position = position
  bring_to(edit run, :clean)
  stand(edit run, 59)
  expect run.body.missed().is_empty()
  stand(edit run, 1)
  expect run.body.stage(panel) == :muddy and run.body.missed() == wetted(run)
}

test "the van can't drive through a post, a brush's shaft or a wall, but can through the door" {
  post = Nozzle { liquid: :water, position: xy(30.7, 12), aim: 0 }
  brush = Brush { center: xy(30, 12), turning: :clockwise, radius: 0.41 }
  (layout, furthest) = each(
    (Layout { ..empty_hall, nozzles: [post] }, 26.7),
    (Layout { ..empty_hall, brushes: [brush] }, 26.9),
    (Layout { ..empty_hall, exit: xy(52, 4) }, 48.95),
    (Layout { ..empty_hall, exit: xy(52, 20) }, 48.95),
    (empty_hall, 52.0),
  )

  var run = Run.laid_out(layout)
  for _ in 0..600 {
    if run.impact == 0.0 { run.tick(Controls { pedal: 1 }) }
  }

  expect run.van.position.x.is_near(furthest, 0.1) and run.is_over() == (furthest == 52.0)
}

test "the lather under the van is what its tires feel" {
  var dry = Run(:learner), soapy = Run(:learner)
  for x in 0..8 { soapy.floor.add_lather(xy(F64(x), 12), 1.0) }
  for _ in 0..50 {
    dry.tick(Controls { pedal: 1 })
    soapy.tick(Controls { pedal: 1 })
  }

  expect soapy.van.velocity.x < dry.van.velocity.x * 0.8
}

fn lather(run: Run) -> F64 { run.floor.tiles.sum() }

test "a van drips while it's soaped or scrubbed, and at no other stage" {
  stage = each(Stage.all)
  var run = parked_among([], [])
  bring_to(edit run, stage)
  stand(edit run, 1)
  expect lather(run).is_near(if stage is :soaped | :scrubbed { 15.0 * 0.009 } else { 0.0 }, 1e-9)
}

test "soap pools under its jets, and not in their shadow" {
  wall = Solid { spine: Segment { from: xy(0, 8.5), to: xy(40, 8.5) }, radius: 0.35 }
  nozzle = Nozzle { liquid: :soap, position: xy(10.5, 4), aim: 90 }
  var run = Run.laid_out(Layout { ..empty_hall, nozzles: [nozzle], obstacles: [wall] })
  stand(edit run, 100)
  expect run.floor.grip_at(xy(10.5, 5.5)) < 0.9 and run.floor.grip_at(xy(10.5, 7.5)) < 1.0
  expect run.floor.tiles[9 * 52..].all(tile => tile == 0.0)
}

test "water and mud sluice lather away, and the rest drains by itself" {
  nozzle = Nozzle { liquid: each(Liquid.water, :mud), position: xy(10.5, 4), aim: 90 }
  var run = parked_among([nozzle], [])
  (under_spray, elsewhere) = (xy(10.5, 5.5), xy(40.5, 5.5))
  for tile in [under_spray, elsewhere] { run.floor.add_lather(tile, 1.0) }
  stand(edit run, 450)
  expect run.floor.grip_at(under_spray) == 1.0 and lather(run).is_near(0.9, 1e-9)
}

test "each axle feels the tile that's under it, whichever way the van points" {
  var run = parked_among([], [])
  run.van.heading = 90.0.to_radians()
  run.van.position = xy(20.5, 12)
  run.floor.add_lather(xy(20.5, 13.5), 1.0)
  expect run.grip().front.is_near(0.3, 1e-9) and run.grip().rear == 1.0
}

test "a brush scrubs the panels that lean on it, and kicks the van off" {
  var run = parked_among([], [Brush { center: xy(19.8, 14.75), turning: :clockwise }])
  bring_to(edit run, :soaped)
  stand(edit run, 12)
  expect run.changed == [:right_wheel_arch, :right_sliding_door, :right_cab_door]
  expect run.rubs.size == 1 and run.body.stage(:right_cab_door) == :scrubbed

  run.van.velocity = xy(0, 4)
  stand(edit run, 30)
  expect run.van.velocity.y < 0.0
  run.van.position = xy(20, 5)
  stand(edit run, 1)
  expect run.rubs.is_empty()
}

test "a nozzle whose mouth is buried throws nothing, and leaves the floor as it is" {
  nozzle = Nozzle { liquid: each(Liquid.all), position: xy(10.5, 4.5), aim: 90 }
  hall = Layout { ..empty_hall, nozzles: [nozzle] }
  wall = Solid { spine: Segment { from: xy(8, 4.5), to: xy(12, 4.5) }, radius: 0.35 }
  neighbor = Nozzle { liquid: :water, position: xy(11, 4.5), aim: 0, reach: 0.1 }
  layout = each(
    Layout { ..hall, obstacles: [wall] },
    Layout { ..hall, obstacles: [pillar(xy(10.5, 4), 1.0)] },
    Layout { ..hall, brushes: [Brush { center: xy(9, 4.5), turning: :clockwise }] },
    Layout { ..hall, nozzles: [nozzle, neighbor] },
  )

  var run = Run.laid_out(layout)
  run.floor.add_lather(nozzle.position, 0.5)
  stand(edit run, 45)
  expect run.fans[0].is_buried() and lather(run).is_near(0.49, 1e-9)
}

// Two rows of eleven brushes, which fling the van east far faster than it can be driven.
fn catapult() -> List<Brush> {
  List.filled_by(11, i => 20.0 + F64(i)).flat_map(x => [
    Brush { center: xy(x, 10.5), turning: :counterclockwise },
    Brush { center: xy(x, 14), turning: :clockwise },
  ])
}

test "brushes can't fling the van through a wall, or leave it astride a shaft" {
  set_time_limit(2m)
  spine = Segment { from: xy(32, 0), to: xy(34, 24) }
  wall = Solid { spine, radius: 0.35 }
  layout = Layout { ..empty_hall, start: xy(4, 12), brushes: catapult(), obstacles: [wall] }
  var run = Run.laid_out(layout), fastest = 0.0
  moves = "wwwwwwwwwwwwwwwwxxEE"
  for tick in 0..moves.size * demo.ticks_a_move {
    run.move_van(demo.controls_for(moves[tick / demo.ticks_a_move]))
    fastest = max(fastest, run.van.velocity.length())
    for solid in run.stops_van { expect_no_overlap(run.van, solid) }
    expect not Panel.all.any(panel => spine.faces(run.van.pose().to_world(panel.corner())))
  }

  expect fastest > 30.0
}

test "a wall at any angle stops a van at any speed up to 100 m/s" (crash: Crash) {
  set_time_limit(2m)
  along = toward((F64(crash.bearing) * 3.6).to_radians())
  spine = Segment { from: xy(26, 12) - along * 11.0, to: xy(26, 12) + along * 11.0 }
  wall = Solid { spine, radius: 0.35 }
  var run = Run.laid_out(Layout { ..empty_hall, obstacles: [wall] })
  run.van = Van {
    position: spine.middle() + spine.normal() * 3.6,
    heading: (F64(crash.heading) * 3.6).to_radians(),
    velocity: spine.normal() * -F64(crash.speed),
    spin: F64(crash.spin) / 2.0 - 25.0,
  }

  for _ in 0..15 {
    run.move_van(crash.controls)
    expect_no_overlap(run.van, wall)
    expect spine.faces(run.van.position)
  }
}

fn straight_through(design: Design) -> Run {
  var run = Run.in_design(design)
  for _ in 0..700 { run.tick(Controls { pedal: 1 }) }
  expect run.is_over()
  run
}

test "an empty hall washes nothing" {
  run = straight_through(empty_plan)
  expect (run.body.missed().size, run.ticks) == (15, 617)
}

test "a wall before Learner Lane's upper soap, or a pillar on it, leaves the left side muddy" {
  piece = each(Piece.wall(place(8, 8), place(18, 8)), Piece.pillar(place(13, 6), 20))
  run = straight_through(with_piece(plan_of(:learner), piece))
  expect (run.body.missed().size, run.ticks) == (9, 631)
  expect Panel.all.filter(panel => run.body.stage(panel) == :muddy)
    == [:left_headlight] + Panel.all.filter(panel => panel.side == :left)
  expect Panel.all.filter(panel => run.body.stage(panel).is_soapy())
    == [:grille, :left_back_door, :right_back_door]
}

test "in any bay that can be saved, the van starts clear and stays in the hall" (
  plan: Plan,
  moves: [Controls; 4],
) {
  set_time_limit(2m)

  // Few generated plans have no fault, so the pieces that are at fault are left out.
  start = if plan.faults().has(:van_outside) { place(26, 12) } else { plan.start }
  bare = Plan { ..plan, start, pieces: [] }
  pieces = plan.pieces.filter(piece => with_piece(bare, piece).faults().is_empty())
  var run = Run.in_design(Plan { ..bare, pieces })
  expect run.is_van_clear() and run.are_mouths_outside()
  for controls in moves {
    for tick in 0..100 {
      if run.is_over() { return }
      run.move_van(if tick < 50 { Controls { pedal: 1 } } else { controls })
    }

    for solid in run.stops_van { expect_no_overlap(run.van, solid) }
    expect run.van.position.x > 0.0 and 0.0 < run.van.position.y < 24.0
  }
}

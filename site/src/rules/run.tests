// Only this file can reach inside a Run, so it also sets runs up for the tests of a tick's steps.
import ./coat { Stage }
import ./plan { Piece, empty_plan, place, plan_of, with_piece }
import ./shapes { Segment, pillar }
import ./spray { Nozzle }

// The van starts at (20, 12), pointing east.
pub const empty_hall = Layout { start: xy(20, 12), exit: xy(52, 12), nozzles: [], brushes: [] }

pub fn run_in(layout: Layout) -> Run { Run.laid_out(layout) }

pub fn parked_among(nozzles: [Nozzle], brushes: [Brush]) -> Run {
  Run.laid_out(Layout { ..empty_hall, nozzles, brushes })
}

// This is 5 m from the parked van's left side, and can wet all of it.
pub const on_the_left = Nozzle { liquid: :soap, position: xy(19.8, 5.75), aim: 90 }

pub fn straight_on(bay: Bay, until_x: F64) -> Run {
  var run = Run(bay)
  for _ in 0..1500 {
    if run.van.position.x < until_x { run.tick(Controls { pedal: 1 }) }
  }

  run
}

// Gives every panel the treatments that take it to a stage.
pub fn bring_to(edit run: Run, stage: Stage) {
  for treatment in [Treatment.soap, :scrub, :rinse][..Int(stage)] {
    for panel in Panel.all {
      for _ in 0..12 { run.body.treat(panel, treatment) }
    }
  }
}

// The clock is started by hand, so that the van needn't move.
pub fn stand(edit run: Run, ticks: Int) {
  run.ticks += 1
  for _ in 0..ticks { run.tick(Controls {}) }
}

pub fn put_van(edit run: Run, van: Van) {
  run.van = van
  run.aim_nozzles()
}

// A tick in which the van moves and nothing else happens, which is far quicker.
pub fn only_move(edit run: Run, controls: Controls) { run.move_van(controls) }

pub fn wetted(run: Run) -> List<Panel> {
  Panel.all.filter(panel => run.fans.any(fan => fan.jets.any(jet => jet.panel == panel)))
}

pub type Percent = Int where 0 <= it <= 100

test "the clock waits for the pedal, and no machine reaches the van at the start" {
  var run = Run(each(Bay.all))
  run.tick(Controls { steering: 1, handbrake: true })
  expect run.ticks == 0
  run.tick(Controls { pedal: -1 })
  for _ in 0..50 { run.tick(Controls {}) }
  expect run.ticks == 51 and Panel.all.all(panel => run.body.stage(panel) == :muddy)
}

test "driving straight through Learner Lane washes the sides, and misses both ends" {
  expect straight_on(:learner, 20.0).body.stage(:left_cab_door) == :soaped
  expect straight_on(:learner, 34.0).body.stage(:left_cab_door) == :scrubbed
  run = straight_on(:learner, 99.0)
  expect run.is_over()
  expect run.body.missed() == [:grille, :left_back_door, :right_back_door]
}

test "a soapy van drips a slippery trail, and a rinsed one doesn't" {
  floor = straight_on(:learner, 99.0).floor
  expect floor.grip_at(xy(22, 13.25)) < 0.9
  expect floor.grip_at(xy(22, 16)) == 1.0 and floor.grip_at(xy(49, 13.25)) == 1.0
}

test "spinning in the soap makes a puddle under the tires" {
  var run = straight_on(:learner, 9.5)
  expect run.grip().rear == 1.0
  for _ in 0..400 {
    run.tick(Controls { pedal: 1, steering: 1, handbrake: true })
  }

  expect Panel.all.all(panel => run.body.stage(panel) == :soaped)
  expect run.grip().front < 0.7 and run.grip().rear < 0.7
}

fn left_side_after_a_second(liquid: Liquid, stage: Stage) -> Stage {
  // The first nozzle reaches nothing, and mustn't lend its liquid to the second.
  idle = Nozzle { liquid: if liquid == :soap { :mud } else { :soap }, position: xy(5, 5), aim: 0 }

  var run = parked_among([idle, Nozzle { ..on_the_left, liquid }], [])
  bring_to(edit run, stage)
  stand(edit run, 100)
  left = run.body.stage(:left_cab_door)
  expect Panel.all.all(
    panel => run.body.stage(panel) == if panel.side == :left { left } else { stage }
  )
  left
}

test left_side_after_a_second {
  :soap, :muddy     => :soaped
  :soap, :soaped    => :soaped
  :soap, :scrubbed  => :scrubbed
  :soap, :clean     => :clean
  :water, :muddy    => :muddy
  :water, :soaped   => :muddy
  :water, :scrubbed => :clean
  :water, :clean    => :clean
  :mud, :muddy      => :muddy
  :mud, :soaped     => :muddy
  :mud, :scrubbed   => :muddy
  :mud, :clean      => :muddy
}

test "each nozzle gives a panel one dose a tick, however many of its jets land there" {
  (nozzles, ticks) = each((1, 12), (2, 6))
  var run = parked_among(List.filled(nozzles, on_the_left), [])
  stand(edit run, ticks - 1)
  expect run.body.stage(:left_sliding_door) == :muddy and run.changed.is_empty()
  stand(edit run, 1)
  expect run.body.stage(:left_sliding_door) == :soaped and run.changed == wetted(run)
  stand(edit run, 1)
  expect run.changed.is_empty()
}

test "both of the leaks in Burst Main muddy a clean van" {
  (position, panel) =
    each((xy(45.5, 12), Panel.left_sliding_door), (xy(29, 17), Panel.right_sliding_door))
  var run = Run(:burst)
  run.van.position = position
  bring_to(edit run, :clean)
  stand(edit run, 59)
  expect run.body.missed().is_empty()
  stand(edit run, 1)
  expect run.body.stage(panel) == :muddy and run.body.missed() == wetted(run)
}

test "the lather under the van is what its tires feel" {
  var dry = Run(:learner), soapy = Run(:learner)
  for x in 0..8 { soapy.floor.add_lather(xy(F64(x), 12), 1.0) }
  for _ in 0..50 {
    dry.tick(Controls { pedal: 1 })
    soapy.tick(Controls { pedal: 1 })
  }

  expect soapy.van.velocity.x < dry.van.velocity.x * 0.8
}

fn lather(run: Run) -> F64 { run.floor.tiles.sum() }

test "a van drips while it's soaped or scrubbed, and at no other stage" {
  stage = each(Stage.all)
  var run = parked_among([], [])
  bring_to(edit run, stage)
  stand(edit run, 1)
  expect lather(run).is_near(if stage is :soaped | :scrubbed { 15.0 * 0.009 } else { 0.0 }, 1e-9)
}

test "soap pools under its jets, and not in their shadow" {
  wall = Solid { spine: Segment { from: xy(0, 8.5), to: xy(40, 8.5) }, radius: 0.35 }
  nozzle = Nozzle { liquid: :soap, position: xy(10.5, 4), aim: 90 }
  var run = Run.laid_out(Layout { ..empty_hall, nozzles: [nozzle], obstacles: [wall] })
  stand(edit run, 100)
  expect run.floor.grip_at(xy(10.5, 5.5)) < 0.9 and run.floor.grip_at(xy(10.5, 7.5)) < 1.0
  expect run.floor.tiles[9 * 52..].all(tile => tile == 0.0)
}

test "water and mud sluice lather away, and the rest drains by itself" {
  nozzle = Nozzle { liquid: each(Liquid.water, :mud), position: xy(10.5, 4), aim: 90 }
  var run = parked_among([nozzle], [])
  (under_spray, elsewhere) = (xy(10.5, 5.5), xy(40.5, 5.5))
  for tile in [under_spray, elsewhere] { run.floor.add_lather(tile, 1.0) }
  stand(edit run, 450)
  expect run.floor.grip_at(under_spray) == 1.0 and lather(run).is_near(0.9, 1e-9)
}

test "each axle feels the tile that's under it, whichever way the van points" {
  var run = parked_among([], [])
  run.van.heading = 90.0.to_radians()
  run.van.position = xy(20.5, 12)
  run.floor.add_lather(xy(20.5, 13.5), 1.0)
  expect run.grip().front.is_near(0.3, 1e-9) and run.grip().rear == 1.0
}

test "a brush scrubs the panels that lean on it, and kicks the van off" {
  var run = parked_among([], [Brush { center: xy(19.8, 14.75), turning: :clockwise }])
  bring_to(edit run, :soaped)
  stand(edit run, 12)
  expect run.changed == [:right_wheel_arch, :right_sliding_door, :right_cab_door]
  expect run.rubs.size == 1 and run.body.stage(:right_cab_door) == :scrubbed

  run.van.velocity = xy(0, 4)
  stand(edit run, 30)
  expect run.van.velocity.y < 0.0
  run.van.position = xy(20, 5)
  stand(edit run, 1)
  expect run.rubs.is_empty()
}

test "a nozzle whose mouth is buried throws nothing, and leaves the floor as it is" {
  nozzle = Nozzle { liquid: each(Liquid.all), position: xy(10.5, 4.5), aim: 90 }
  hall = Layout { ..empty_hall, nozzles: [nozzle] }
  wall = Solid { spine: Segment { from: xy(8, 4.5), to: xy(12, 4.5) }, radius: 0.35 }
  neighbor = Nozzle { liquid: :water, position: xy(11, 4.5), aim: 0, reach: 0.1 }
  layout = each(
    Layout { ..hall, obstacles: [wall] },
    Layout { ..hall, obstacles: [pillar(xy(10.5, 4), 1.0)] },
    Layout { ..hall, brushes: [Brush { center: xy(9, 4.5), turning: :clockwise }] },
    Layout { ..hall, nozzles: [nozzle, neighbor] },
  )

  var run = Run.laid_out(layout)
  run.floor.add_lather(nozzle.position, 0.5)
  stand(edit run, 45)
  expect run.fans[0].is_buried() and lather(run).is_near(0.49, 1e-9)
}

fn straight_through(design: Design) -> Run {
  var run = Run.in_design(design)
  for _ in 0..700 { run.tick(Controls { pedal: 1 }) }
  expect run.is_over()
  run
}

test "an empty hall washes nothing" {
  run = straight_through(empty_plan)
  expect (run.body.missed().size, run.ticks) == (15, 617)
}

test "a wall before Learner Lane's upper soap, or a pillar on it, leaves the left side muddy" {
  piece = each(Piece.wall(place(8, 8), place(18, 8)), Piece.pillar(place(13, 6), 20))
  run = straight_through(with_piece(plan_of(:learner), piece))
  expect (run.body.missed().size, run.ticks) == (9, 631)
  expect Panel.all.filter(panel => run.body.stage(panel) == :muddy)
    == [:left_headlight] + Panel.all.filter(panel => panel.side == :left)
  expect Panel.all.filter(panel => run.body.stage(panel).is_soapy())
    == [:grille, :left_back_door, :right_back_door]
}

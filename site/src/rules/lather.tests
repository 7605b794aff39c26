import ./bays { Layout }
import ./coat { Stage }
import ./contact { Brush }
import ./run { Run, bring_to, empty_hall, parked_among, put_van, run_in, spill, stand, straight_on }
import ./shapes { Segment, Solid, pillar }
import ./spray { Liquid, Nozzle }
import ./van { Controls, Van }

fn grip(run: Run) -> Grip { grip_under(run.van.pose(), run.floor) }

fn lather(run: Run) -> F64 { run.floor.tiles.sum() }

test "a soapy van drips a slippery trail, and a rinsed one doesn't" {
  floor = straight_on(:learner, 99.0).floor
  expect floor.grip_at(xy(22, 13.25)) < 0.9
  expect floor.grip_at(xy(22, 16)) == 1.0 and floor.grip_at(xy(49, 13.25)) == 1.0
}

test "spinning in the soap makes a puddle under the tires" {
  var run = straight_on(:learner, 9.5)
  expect grip(run).rear == 1.0
  for _ in 0..400 {
    run.tick(Controls { pedal: 1, steering: 1, handbrake: true })
  }

  expect Panel.all.all(panel => run.body.stage(panel) == :soaped)
  expect grip(run).front < 0.7 and grip(run).rear < 0.7
}

test "the lather under the van is what its tires feel" {
  var dry = Run(:learner), soapy = Run(:learner)
  for x in 0..8 { spill(edit soapy, xy(F64(x), 12), 1.0) }
  for _ in 0..50 {
    dry.tick(Controls { pedal: 1 })
    soapy.tick(Controls { pedal: 1 })
  }

  expect soapy.van.velocity.x < dry.van.velocity.x * 0.8
}

test "a van drips while it's soaped or scrubbed, and at no other stage" {
  stage = each(Stage.all)
  var run = parked_among([], [])
  bring_to(edit run, stage)
  stand(edit run, 1)
  expect lather(run).is_near(if stage is :soaped | :scrubbed { 15.0 * 0.009 } else { 0.0 }, 1e-9)
}

test "soap pools under its jets, and not in their shadow" {
  wall = Solid { spine: Segment { from: xy(0, 8.5), to: xy(40, 8.5) }, radius: 0.35 }
  nozzle = Nozzle { liquid: :soap, position: xy(10.5, 4), aim: 90 }
  var run = run_in(Layout { ..empty_hall, nozzles: [nozzle], obstacles: [wall] })
  stand(edit run, 100)
  expect run.floor.grip_at(xy(10.5, 5.5)) < 0.9 and run.floor.grip_at(xy(10.5, 7.5)) < 1.0
  expect run.floor.tiles[9 * 52..].all(tile => tile == 0.0)
}

test "water and mud sluice lather away, and the rest drains by itself" {
  nozzle = Nozzle { liquid: each(Liquid.water, :mud), position: xy(10.5, 4), aim: 90 }
  var run = parked_among([nozzle], [])
  (under_spray, elsewhere) = (xy(10.5, 5.5), xy(40.5, 5.5))
  for tile in [under_spray, elsewhere] { spill(edit run, tile, 1.0) }
  stand(edit run, 450)
  expect run.floor.grip_at(under_spray) == 1.0 and lather(run).is_near(0.9, 1e-9)
}

test "each axle feels the tile that's under it, whichever way the van points" {
  var run = parked_among([], [])
  put_van(edit run, Van { position: xy(20.5, 12), heading: 90.0.to_radians() })
  spill(edit run, xy(20.5, 13.5), 1.0)
  expect grip(run).front.is_near(0.3, 1e-9) and grip(run).rear == 1.0
}

test "a nozzle whose mouth is buried throws nothing, and leaves the floor as it is" {
  nozzle = Nozzle { liquid: each(Liquid.all), position: xy(10.5, 4.5), aim: 90 }
  hall = Layout { ..empty_hall, nozzles: [nozzle] }
  wall = Solid { spine: Segment { from: xy(8, 4.5), to: xy(12, 4.5) }, radius: 0.35 }
  neighbor = Nozzle { liquid: :water, position: xy(11, 4.5), aim: 0, reach: 0.1 }
  layout = each(
    Layout { ..hall, obstacles: [wall] },
    Layout { ..hall, obstacles: [pillar(xy(10.5, 4), 1.0)] },
    Layout { ..hall, brushes: [Brush { center: xy(9, 4.5), turning: :clockwise }] },
    Layout { ..hall, nozzles: [nozzle, neighbor] },
  )

  var run = run_in(layout)
  spill(edit run, nozzle.position, 0.5)
  stand(edit run, 45)
  expect run.fans[0].is_buried() and lather(run).is_near(0.49, 1e-9)
}

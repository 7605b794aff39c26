fn straight_on(bay: Bay, until_x: F64) -> Run {
  var run = Run(bay)
  for _ in 0..1500 {
    if run.van.position.x < until_x { run.tick(Controls { pedal: 1 }) }
  }

  run
}

test "the clock waits for the pedal, and nothing touches the van at the start" {
  var run = Run(each(Bay.all))
  run.tick(Controls { steering: 1, handbrake: true })
  expect run.ticks == 0
  run.tick(Controls { pedal: -1 })
  for _ in 0..50 { run.tick(Controls {}) }
  expect run.ticks == 51 and Panel.all.all(panel => run.body.stage(panel) == :muddy)
}

test "driving straight through Learner Lane washes the sides, and misses both ends" {
  expect straight_on(:learner, 20.0).body.stage(:left_cab_door) == :soaped
  expect straight_on(:learner, 34.0).body.stage(:left_cab_door) == :scrubbed
  run = straight_on(:learner, 99.0)
  expect run.is_over()
  expect run.body.missed() == [:grille, :left_back_door, :right_back_door]
}

test "a soapy van drips a slippery trail, and a rinsed one doesn't" {
  floor = straight_on(:learner, 99.0).floor
  expect floor.grip_at(xy(22, 13.25)) < 0.9
  expect floor.grip_at(xy(22, 16)) == 1.0 and floor.grip_at(xy(49, 13.25)) == 1.0
}

test "spinning in the soap makes a puddle under the tires" {
  var run = straight_on(:learner, 9.5)
  expect run.grip().rear == 1.0
  for _ in 0..400 {
    run.tick(Controls { pedal: 1, steering: 1, handbrake: true })
  }

  expect Panel.all.all(panel => run.body.stage(panel) == :soaped)
  expect run.grip().front < 0.7 and run.grip().rear < 0.7
}

test "however it's driven, the van stays out of the walls" (bay: Bay, moves: [Controls; 8]) {
  set_time_limit(2m)
  var run = Run(bay)
  for controls in moves {
    for tick in 0..120 {
      run.move_van(if tick < 60 { Controls { pedal: 1 } } else { controls })
    }

    corners = Panel.all.map(panel => run.van.pose().to_world(panel.corner()))
    expect run.stops_van.all(solid => corners.all(corner => solid.distance_to(corner) > -0.1))
    expect run.stops_van.all(solid => solid.distance_to(run.van.position) > 1.1)
    expect run.van.velocity.length() < 14.0
    if run.is_over() { return }
    expect run.van.position.x > 0.0 and 0.0 < run.van.position.y < 24.0
  }
}

fn wetted_when_parked(bay: Bay, position: Vector) -> List<Panel> {
  var run = Run(bay)
  run.van.position = position
  run.aim_nozzles()
  Panel.all.filter(panel => run.fans.any(fan => fan.jets.any(jet => jet.panel == panel)))
}

test "a bay's own pillars and walls shelter the van" {
  expect wetted_when_parked(:backward, xy(39.5, 7)).is_empty()
  expect wetted_when_parked(:backward, xy(39.5, 10)).has(:grille)
  expect wetted_when_parked(:burst, xy(47, 17)).is_empty()
  expect wetted_when_parked(:burst, xy(40, 17)).has(:left_cab_door)
}

test "the lather under the van is what its tires feel" {
  var dry = Run(:learner), soapy = Run(:learner)
  for x in 0..8 { soapy.floor.add_lather(xy(F64(x), 12), 1.0) }
  for _ in 0..50 {
    dry.tick(Controls { pedal: 1 })
    soapy.tick(Controls { pedal: 1 })
  }

  expect soapy.van.velocity.x < dry.van.velocity.x * 0.8
}

import sim
import ./vector { xy }

const parked = Pose { position: xy(0, 0), forward: xy(1, 0) }

// This is 5 m from the left side, where its fan is 5.3 m wide.
const on_the_left = Nozzle { liquid: :soap, position: xy(-0.2, -6.25), aim: 90 }

fn wetted(nozzle: Nozzle, solids: [Solid]) -> List<Panel> {
  jets = nozzle.jets(parked, solids)
  Panel.all.filter(panel => jets.any(jet => jet.panel == panel))
}

test "a fan's jets are spread evenly, to both sides of its aim" {
  nozzle = Nozzle { liquid: :water, position: xy(40, 40), aim: 100, spread: 60, reach: 9.5 }
  jets = nozzle.jets(parked, [])
  expect jets.map(jet => jet.ray.direction.angle().to_degrees().round())
    == [70.0, 75.0, 80.0, 85.0, 90.0, 95.0, 100.0, 105.0, 110.0, 115.0, 120.0, 125.0, 130.0]
  expect jets.all(jet => (jet.end() - xy(40, 40)).length().is_near(9.5, 1e-9))
}

test "a nozzle that's poked into the van wets no panel from inside" {
  expect wetted(Nozzle { ..on_the_left, position: xy(-0.2, -1.2) }, []).is_empty()
}

test "spray wets the near side and not the far one" {
  expect wetted(on_the_left, []) == Panel.all.filter(panel => panel.side == :left)
}

test "spray that falls short or points away wets nothing" {
  expect wetted(Nozzle { ..on_the_left, reach: 4.9 }, []).is_empty()
  expect wetted(Nozzle { ..on_the_left, aim: -90 }, []).is_empty()
}

test "a pillar shelters the panel behind it, but not from beyond the van" {
  expect wetted(on_the_left, [pillar(xy(-0.2, -2), 0.5)])
    == [:left_wing, :left_cab_door, :left_wheel_arch, :left_tail]
  expect wetted(on_the_left, [pillar(xy(-0.2, 2), 0.5)]).size == 5
}

test "a wall shelters as much of the van as it hides" {
  wall = Solid { spine: Segment { from: xy(-9, -2), to: xy(0.1, -2) }, radius: 0.3 }
  expect wetted(on_the_left, [wall]) == [:left_wing, :left_cab_door]
}

// The van's shape, written without the panels' table.
fn is_inside(van: Pose, point: Vector) -> Bool {
  ahead = (point - van.position).dot(van.forward)
  aside = (point - van.position).cross(van.forward).abs()
  ahead.abs() < 2.699 and aside < 1.249 and (ahead - 2.3) / 0.4 + (aside - 0.5) / 0.75 < 0.999
}

fn any_point() -> Vector { xy(F64(Sim.below(1400)), F64(Sim.below(1400))) / 100.0 - 7.0 }

test "walking along a jet meets nothing before its end, and then what the jet says" (degrees: u16) {
  van = Pose { position: any_point() / 4.0, forward: toward(F64(degrees).to_radians()) }
  wall = Solid { spine: Segment { from: any_point(), to: any_point() }, radius: 0.3 }
  solids = [pillar(any_point(), 0.8), wall]
  source = van.position + toward(F64(Sim.below(360))) * 6.0
  nozzle = Nozzle { liquid: :water, position: source, aim: (-source).angle().to_degrees() }

  for jet in nozzle.jets(van, solids) {
    var walked = 0.0
    while walked < jet.length {
      point = jet.ray.point_at(walked)
      expect not is_inside(van, point) and solids.all(solid => solid.distance_to(point) > -1e-6)
      walked += 0.1
    }

    touched =
      Panel.all.filter(panel => (panel.edge(van).nearest_to(jet.end()) - jet.end()).length() < 1e-6)
    if jet.panel is some(panel) {
      expect touched.has(panel)
    } else {
      expect jet.length == nozzle.reach or solids.any(solid => solid.distance_to(jet.end()) < 1e-6)
    }
  }
}

test "no jet slips into the van through the seam between two panels" {
  for degrees in 0..360 {
    van = Pose { position: xy(20.3, 11.7), forward: toward(F64(degrees).to_radians()) }
    for panel in Panel.all {
      seam = van.to_world(panel.corner())
      direction = (van.position - seam).unit()
      jet = cast(Ray { origin: seam - direction * 3.0, direction }, 20.0, van, [])
      expect jet.length.is_near(3.0, 1e-6) and jet.panel is not none
    }
  }
}

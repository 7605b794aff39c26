import ./van { Controls, Grip }
import ./vector { toward, xy }

test "a van that hits a wall at full speed bounces back" {
  wall = Solid { spine: Segment { from: xy(5, -20), to: xy(5, 20) }, radius: 0.3 }
  var van = Van { position: xy(0, 0), velocity: xy(11, 0) }, hardest = 0.0
  for _ in 0..40 {
    van.drive(Controls {}, Grip {})
    hardest = max(hardest, bounce_off(edit van, wall))
    expect Panel.all.all(panel => panel.edge(van.pose()).to.x < 4.71)
  }

  expect van.velocity.x < 0.0 and hardest > 8.0
}

test "a thin post stops the flat of a panel, between its corners" {
  var van = Van { position: xy(0, 0), velocity: xy(0, 3) }
  expect bounce_off(edit van, pillar(xy(-0.2, 1.5), 0.3)).is_near(3.0, 1e-9)
  expect van.position.y.is_near(-0.05, 1e-9) and van.velocity.y < 0.0
}

test "a brush scrubs the panels in its bristles, and none through the van" {
  van = Pose { position: xy(0, 0), forward: xy(1, 0) }
  beside = Brush { center: xy(-0.2, 2.75), turning: :clockwise }
  expect Panel.all.filter(panel => beside.touches(panel.edge(van)))
    == [:right_wheel_arch, :right_sliding_door, :right_cab_door]

  behind = Brush { center: xy(-3.2, 0), turning: :clockwise }
  expect Panel.all.filter(panel => behind.touches(panel.edge(van)))
    == [:left_back_door, :right_back_door]
}

fn kick_from_below(distance: F64, turning: Turning) -> Vector {
  var van = Van { position: xy(0, 0) }
  _ = Brush { center: xy(0, distance), turning }.kick(edit van)
  van.velocity
}

test "a brush kicks the van away, and along the way that it turns" {
  expect kick_from_below(3.3, :clockwise) == xy(0, 0)
  expect kick_from_below(2.0, :clockwise).y < kick_from_below(2.8, :clockwise).y < 0.0
  expect kick_from_below(2.5, :counterclockwise).x < 0.0 < kick_from_below(2.5, :clockwise).x
}

type Degrees = Int where 0 <= it < 360

test "a brush of any size scrubs just what's in its bristles" (heading: Degrees, bearing: Degrees) {
  van = Pose { position: xy(0, 0), forward: toward(F64(heading).to_radians()) }
  center = toward(F64(bearing).to_radians()) * 3.5
  for radius in [1.0, 2.0, 2.8] {
    brush = Brush { center, turning: :clockwise, radius }
    for panel in Panel.all {
      edge = panel.edge(van)
      points = List.filled_by(51, step => edge.from + (edge.to - edge.from) * (F64(step) / 50.0))
      gap = points.map(point => (point - center).length()).min() else panic("there are points")
      if brush.touches(edge) {
        expect gap < radius + 0.02 and edge.faces(center)
      } else {
        expect gap >= radius or not edge.faces(center)
      }
    }
  }
}

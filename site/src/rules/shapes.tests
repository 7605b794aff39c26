import ./vector { xy }

const east = Ray { origin: xy(0, 0), direction: xy(1, 0) }

fn between(from: Vector, to: Vector) -> Segment { Segment { from, to } }

test "a segment that runs east faces north" {
  top = between(xy(0, 0), xy(4, 0))
  expect top.normal() == xy(0, -1)
  expect top.faces(xy(9, -1)) and not top.faces(xy(2, 1)) and not top.faces(xy(9, 0))
}

test "a ray meets only a segment that lies across its way" {
  expect east.distance_to_segment(between(xy(3, -1), xy(5, 1))) == 4.0
  expect east.distance_to_segment(between(xy(3, 1), xy(3, 2))) == miss
  expect east.distance_to_segment(between(xy(-3, -1), xy(-3, 1))) == miss
  expect east.distance_to_segment(between(xy(1, 1), xy(5, 1))) == miss
}

test "a ray stops at the surface of a pillar or a wall" {
  expect east.distance_to_solid(pillar(xy(10, 3), 5)) == 6.0
  expect east.distance_to_solid(pillar(xy(-10, 0), 5)) == miss
  expect east.distance_to_solid(pillar(xy(-1, 0), 5)) == 0.0
  expect east.distance_to_solid(Solid { spine: between(xy(4, -3), xy(4, 3)), radius: 0.5 }) == 3.5
  expect east.distance_to_solid(Solid { spine: between(xy(4, 3), xy(4, -3)), radius: 0.5 }) == 3.5
  expect east.distance_to_solid(Solid { spine: between(xy(9, 0), xy(4, 0)), radius: 0.5 }) == 3.5
}

test "a ray that grazes a solid on either side meets it, and one that just clears it doesn't" {
  side = each(-1.0, 1.0)
  spine = between(xy(4, side), xy(6, side * 9.0))
  expect east.distance_to_solid(Solid { spine, radius: 1.0 }) == 4.0
  expect east.distance_to_solid(Solid { spine, radius: 0.999 }) == miss
}

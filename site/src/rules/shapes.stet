// The shapes that the wash is built from, and where a ray meets them.
import ./vector { Vector }

// A segment's front is on the left of someone who walks along it, so the segments of a clockwise
// outline face outward.
pub data Segment { from: Vector, to: Vector }

pub fn Segment.middle(self) -> Vector { (@from + @to) / 2.0 }
pub fn Segment.length(self) -> F64 { (@to - @from).length() }
pub fn Segment.normal(self) -> Vector { (@from - @to).quarter_turn().unit() }

pub fn Segment.faces(self, point: Vector) -> Bool { (point - @from).cross(@to - @from) > 0.0 }

pub fn Segment.nearest_to(self, point: Vector) -> Vector {
  span = @to - @from
  if span.dot(span) == 0.0 { return @from }
  @from + span * ((point - @from).dot(span) / span.dot(span)).clamp(0.0, 1.0)
}

// Everything within `radius` of a spine. That's a wall, or a pillar if the spine is one point.
pub data Solid { spine: Segment, radius: F64 }

pub fn pillar(center: Vector, radius: F64) -> Solid {
  Solid { spine: Segment { from: center, to: center }, radius }
}

// This is negative for a point inside.
pub fn Solid.distance_to(self, point: Vector) -> F64 {
  (point - @spine.nearest_to(point)).length() - @radius
}

// `direction` has a length of one.
pub data Ray { origin: Vector, direction: Vector }

// The distance that a ray gives for something that it misses.
const miss = F64.infinity()

pub fn Ray.point_at(self, distance: F64) -> Vector { @origin + @direction * distance }

pub fn Ray.distance_to_segment(self, segment: Segment) -> F64 {
  span = segment.to - segment.from
  slant = @direction.cross(span)
  if slant == 0.0 { return miss }

  offset = segment.from - @origin
  distance = offset.cross(span) / slant
  along = offset.cross(@direction) / slant

  // The slack stops rounding from letting a ray through the seam between two segments.
  slack = 1e-9
  if distance >= 0.0 and -slack <= along <= 1.0 + slack { distance } else { miss }
}

fn Ray.distance_to_circle(self, center: Vector, radius: F64) -> F64 {
  ahead = (center - @origin).dot(@direction)
  aside = (center - @origin).cross(@direction)
  if ahead < 0.0 or aside.abs() > radius { return miss }
  ahead - (radius * radius - aside * aside).sqrt()
}

pub fn Ray.distance_to_solid(self, solid: Solid) -> F64 {
  Segment { from, to } = solid.spine

  // Most solids are well off to one side of the ray, which is quick to tell.
  (one, other) = ((from - @origin).cross(@direction), (to - @origin).cross(@direction))
  clearance = solid.radius + 0.01
  if min(one, other) > clearance or max(one, other) < -clearance { return miss }

  if solid.distance_to(@origin) <= 0.0 { return 0.0 }
  ends = min(@distance_to_circle(from, solid.radius), @distance_to_circle(to, solid.radius))
  shift = solid.spine.normal()
    * if solid.spine.faces(@origin) { solid.radius } else { -solid.radius }
  min(ends, @distance_to_segment(Segment { from: from + shift, to: to + shift }))
}

// What happens when the van touches a wall, a pillar or a brush.
import json { Json }
import ./panels { Panel }
import ./shapes { Segment, Solid, pillar }
import ./van { Van, tick_seconds }
import ./vector { Pose, Vector }

// No part of the van is this far from its middle.
const van_radius = 3.0
const bounciness = 0.3

// A van that's squeezed between two solids may sink this far into one, which is too little to see.
const most_overlap = 0.05

pub const shaft_radius = 0.4
const bristle_stiffness = 22.0
const bristle_friction = 0.7

// The point of the van's outline that's nearest to a point outside it.
fn nearest_on_body(van: Pose, point: Vector) -> Vector {
  var nearest = van.position
  for panel in Panel.all {
    candidate = panel.edge(van).nearest_to(point)
    if (candidate - point).length() < (nearest - point).length() { nearest = candidate }
  }

  nearest
}

// The point of the van that's furthest into a solid is a corner, or is opposite one of its ends.
fn deepest_point(van: Pose, solid: Solid) -> Vector {
  var points = Panel.all.map(panel => van.to_world(panel.corner()))
  points.extend([nearest_on_body(van, solid.spine.from), nearest_on_body(van, solid.spine.to)])
  points.min_by(point => solid.distance_to(point)) else panic("the van has corners")
}

// Whether some of a solid's spine is under the van. The van is convex, so any other spine is wholly
// beyond one panel, or has all of the van to one side.
pub fn is_astride(van: Pose, solid: Solid) -> Bool {
  if solid.distance_to(van.position) > van_radius { return false }

  Segment { from, to } = solid.spine
  edges = Panel.all.map(panel => panel.edge(van))
  not (edges.any(edge => edge.faces(from) and edge.faces(to))
    or edges.all(edge => solid.spine.faces(edge.from))
    or edges.all(edge => Segment { from: to, to: from }.faces(edge.from)))
}

pub fn is_clear_of(van: Pose, solid: Solid) -> Bool {
  solid.distance_to(van.position) > van_radius
    or (solid.distance_to(deepest_point(van, solid)) >= -most_overlap
      and not is_astride(van, solid))
}

// The two don't so much as touch. The slack stops rounding from parting two that just meet.
pub fn is_apart_from(van: Pose, solid: Solid) -> Bool {
  solid.distance_to(deepest_point(van, solid)) > 1e-9 and not is_astride(van, solid)
}

// Moves the van out of a solid, and returns the speed at which it hit.
pub fn bounce_off(edit van: Van, solid: Solid) -> F64 {
  if solid.distance_to(van.position) > van_radius { return 0.0 }
  point = deepest_point(van.pose(), solid)
  depth = -solid.distance_to(point)
  if depth <= 0.0 { return 0.0 }

  outward = (point - solid.spine.nearest_to(point)).unit()
  speed = max(-van.velocity_at(point).dot(outward), 0.0)
  van.push(point, outward * speed * (1.0 + bounciness) * van.mass_at(point, outward))
  van.position += outward * depth
  speed
}

pub table Turning  | sign: F64 {
  clockwise        | 1.0
  counterclockwise | -1.0
}

pub Turning is Json

// Soft bristles on a hard shaft.
pub data Brush { center: Vector, turning: Turning, radius: F64 = 2.0 }

pub fn Brush.shaft(self) -> Solid { pillar(@center, shaft_radius) }
pub fn Brush.bristles(self) -> Solid { pillar(@center, @radius) }

pub fn Brush.touches(self, edge: Segment) -> Bool {
  edge.faces(@center) and (edge.nearest_to(@center) - @center).length() < @radius
}

// The bristles push the van away and drag it round, harder the more that it leans on them. This
// returns where they touch it.
pub fn Brush.kick(self, edit van: Van) -> Vector? {
  if @bristles().distance_to(van.position) > van_radius { return none }
  point = nearest_on_body(van.pose(), @center)
  depth = -@bristles().distance_to(point)
  if depth <= 0.0 { return none }

  squeeze = depth / (@radius - shaft_radius)
  outward = (point - @center).unit()
  direction = outward + outward.quarter_turn() * @turning.sign * bristle_friction
  van.push(point, direction * bristle_stiffness * squeeze * squeeze * tick_seconds)
  point
}

// A nozzle throws a fan of jets, and each jet stops at the first thing that it meets.
import json { Json }
import ./coat { Treatment }
import ./panels { Panel }
import ./shapes { Ray, Segment, Solid, pillar }
import ./vector { Pose, Vector, toward }

const jets_in_a_fan = 13

pub table Liquid | treatment: Treatment {
  soap           | :soap
  water          | :rinse
  mud            | :mud
}

pub Liquid is Json

// `aim` is the middle of the fan and `spread` is its whole width, both in degrees.
pub data Nozzle { liquid: Liquid, position: Vector, aim: F64, spread: F64 = 56.0, reach: F64 = 8.0 }

// `panel` is the one that the jet wets, if any.
pub data Jet { ray: Ray, length: F64, panel: Panel? }

pub fn Jet.end(self) -> Vector { @ray.point_at(@length) }

spec fn distance_to_panel(ray: Ray, panel: Panel, van: Pose) -> F64 {
  ray.distance_to_segment(panel.edge(van))
}

// The panel faces the ray's source and is in reach, and neither a solid nor a panel is nearer.
pub spec fn is_exposed(panel: Panel, ray: Ray, reach: F64, van: Pose, solids: [Solid]) -> Bool {
  distance = distance_to_panel(ray, panel, van)
  is_behind_solid = any solid in solids { ray.distance_to_solid(solid) <= distance }
  is_behind_panel = any other: Panel { distance_to_panel(ray, other, van) < distance }
  panel.edge(van).faces(ray.origin)
    and distance < reach
    and not is_behind_solid
    and not is_behind_panel
}

// Spray reaches only a panel that faces it with nothing in between.
spec fn is_fair(jet: Jet, reach: F64, van: Pose, solids: [Solid]) -> Bool {
  panel = jet.panel else return true
  is_exposed(panel, jet.ray, reach, van, solids)
}

// An exposed panel is wetted, unless the jet lands just on the seam with another.
spec fn is_thorough(jet: Jet, reach: F64, van: Pose, solids: [Solid]) -> Bool {
  every panel: Panel {
    distance = distance_to_panel(jet.ray, panel, van)
    is_on_seam = any other: Panel {
      other != panel and distance_to_panel(jet.ray, other, van) == distance
    }

    if is_exposed(panel, jet.ray, reach, van, solids) and not is_on_seam { jet.panel == panel }
  }
}

// The jet goes as far as the first thing that it meets, or else to the end of its reach.
spec fn stops_at_first(jet: Jet, reach: F64, van: Pose, solids: [Solid]) -> Bool {
  passes_solid = any solid in solids { jet.ray.distance_to_solid(solid) < jet.length }
  passes_panel = any panel: Panel { distance_to_panel(jet.ray, panel, van) < jet.length }
  meets_solid = any solid in solids { jet.ray.distance_to_solid(solid) == jet.length }
  meets_panel = any panel: Panel { distance_to_panel(jet.ray, panel, van) == jet.length }
  not (passes_solid or passes_panel or reach < jet.length)
    and (meets_solid or meets_panel or identical(jet.length, reach))
}

// These are the nozzle's thirteen jets, with the van and the solids where they are.
pub spec fn Nozzle.throws(self, jets: [Jet], van: Pose, solids: [Solid]) -> Bool {
  jets.size == 13 and every index, jet in jets {
    identical(jet.ray, @ray(index))
      and is_fair(jet, @reach, van, solids)
      and is_thorough(jet, @reach, van, solids)
      and stops_at_first(jet, @reach, van, solids)
  }
}

fn cast(ray: Ray, reach: F64, van: Pose, solids: [Solid]) -> Jet {
  claim identical(result.ray, ray)
  claim is_fair(result, reach, van, solids)
  claim is_thorough(result, reach, van, solids)
  claim stops_at_first(result, reach, van, solids)

  var length = reach
  for at, solid in solids {
    invariant identical(length, reach) or length < reach
    invariant identical(length, reach)
      or any seen in solids { ray.distance_to_solid(seen) == length }
    invariant every seen in solids[..at] { not (ray.distance_to_solid(seen) < length) }

    distance = ray.distance_to_solid(solid)
    if distance < length { length = distance }
  }

  spec clear = length
  var nearest: Panel? = none
  for at, candidate in Panel.all {
    invariant if nearest is some(panel) {
      length == distance_to_panel(ray, panel, van) and length < clear
    } else {
      identical(length, clear)
    }

    invariant every seen: Panel {
      if Int(seen) < at { not (distance_to_panel(ray, seen, van) < length) }
    }

    distance = ray.distance_to_segment(candidate.edge(van))
    if distance < length {
      length = distance
      nearest = candidate
    }
  }

  is_facing = nearest is some(hit) and hit.edge(van).faces(ray.origin)
  Jet { ray, length, panel: if is_facing { nearest } else { none } }
}

pub fn Nozzle.jets(self, van: Pose, solids: [Solid]) -> List<Jet> {
  claim @throws(result, van, solids)

  List.filled_by(jets_in_a_fan, index => cast(@ray(index), @reach, van, solids))
}

fn Nozzle.ray(self, index: Int) -> Ray {
  claim identical(result.origin, @position)

  angle = @aim + @spread * (F64(index) / F64(jets_in_a_fan - 1) - 0.5)
  Ray { origin: @position, direction: toward(angle.to_radians()) }
}

// The post that carries the nozzle stands just behind it.
pub fn Nozzle.post(self) -> Solid { pillar(@position - toward(@aim.to_radians()) * 0.7, 0.6) }

// The spout runs from the post to the mouth, where the jets start.
pub fn Nozzle.spout(self) -> Solid {
  Solid { spine: Segment { from: @post().spine.from, to: @position }, radius: 0.2 }
}

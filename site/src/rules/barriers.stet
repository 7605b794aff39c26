// What stops the van in a bay, and what stops its spray.
import ./bays { Layout }
import ./contact { Brush, shaft_radius }
import ./shapes { Solid, pillar }
import ./spray { Nozzle }
import ./vector { Vector }

// The van can sink into a brush's bristles, as far as its shaft.
pub fn van_barriers(layout: Layout) -> List<Solid> {
  walls_and_posts(layout)
    + layout.brushes.map(brush => brush.shaft())
    + layout.nozzles.map(nozzle => nozzle.spout())
}

// Bristles do stop spray. Each nozzle has its own list.
pub fn spray_barriers(layout: Layout) -> List<List<Solid>> {
  claim result.size == layout.nozzles.size and every index, nozzle in layout.nozzles {
    identical(result[index], in_the_way_of(nozzle, layout))
  }

  shared = walls_and_posts(layout) + layout.brushes.map(brush => brush.bristles())
  layout.nozzles.map(nozzle => shared + spouts_away_from(nozzle.position, layout.nozzles))
}

fn walls_and_posts(layout: Layout) -> List<Solid> {
  layout.walls() + layout.nozzles.map(nozzle => nozzle.post())
}

// A jet starts inside any spout that ends at its mouth, so those can't stop it.
fn spouts_away_from(mouth: Vector, nozzles: [Nozzle]) -> List<Solid> {
  nozzles.filter(nozzle => nozzle.position != mouth).map(nozzle => nozzle.spout())
}

// The claims go by the functions below, which restate those above so that a slip is caught.

// Every wall, pillar, nozzle's post and brush in a bay.
spec fn all_that_stands(layout: Layout, radius_of: fn(Brush) -> F64) -> [Solid] {
  layout.walls()
    + layout.nozzles.map(nozzle => nozzle.post())
    + layout.brushes.map(brush => pillar(brush.center, radius_of(brush)))
}

// All of that stops a nozzle's jets, and so does each spout whose mouth is somewhere else.
pub spec fn in_the_way_of(nozzle: Nozzle, layout: Layout) -> [Solid] {
  others = layout.nozzles.filter(other => other.position != nozzle.position)
  all_that_stands(layout, brush => brush.radius) + others.map(other => other.spout())
}

pub spec fn in_the_way_of_the_van(layout: Layout) -> [Solid] {
  all_that_stands(layout, _ => shaft_radius) + layout.nozzles.map(nozzle => nozzle.spout())
}

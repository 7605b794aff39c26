// One tick of the van's motion, among the brushes and all that stops it.
import ./bays { Layout }
import ./contact { bounce_off, is_astride, is_clear_of }
import ./panels { Panel }
import ./shapes { Solid }
import ./spray { Nozzle }
import ./van { Controls, Grip, Van }
import ./vector { Pose, Vector }

// Returns where brushes touched the van, and how fast it hit anything hard.
pub fn move_among(
  edit van: Van,
  controls: Controls,
  grip: Grip,
  layout: Layout,
  barriers: [Solid],
) -> (List<Vector>, F64) {
  claim if is_van_clear((old van).pose(), barriers) { is_van_clear(van.pose(), barriers) }
  claim if not has_mouth_inside((old van).pose(), layout.nozzles) {
    not has_mouth_inside(van.pose(), layout.nozzles)
  }

  Van { position, heading, .. } = van
  van.drive(controls, grip)
  var rubs = List<Vector>(), impact = 0.0
  for brush in layout.brushes {
    if brush.kick(edit van) is some(point) { rubs.push(point) }
  }

  for solid in barriers { impact += bounce_off(edit van, solid) }

  pose = van.pose()
  if is_van_clear(pose, barriers) and are_mouths_outside(pose, layout.nozzles) {
    return (rubs, impact)
  }

  // In a tight spot, one solid bounces the van into another. It has no room to move, so it stays.
  // If brushes have flung it past a solid's middle, it's too late to bounce, so it stops dead.
  if barriers.any(solid => is_astride(pose, solid)) {
    van = Van { position, heading, wheel_angle: van.wheel_angle }
  } else {
    van = Van { ..van, position, heading }
  }

  (rubs, impact)
}

pub fn is_van_clear(van: Pose, barriers: [Solid]) -> Bool {
  barriers.all(solid => is_clear_of(van, solid))
}

// `is_clear_of` measures from the van's outline, so it can't tell which side of that a mouth is on.
fn are_mouths_outside(van: Pose, nozzles: [Nozzle]) -> Bool {
  claim result == not has_mouth_inside(van, nozzles)

  nozzles.all(nozzle => Panel.all.any(panel => panel.edge(van).faces(nozzle.position)))
}

// A point is inside the van if no panel faces it.
pub spec fn has_mouth_inside(van: Pose, nozzles: [Nozzle]) -> Bool {
  any nozzle in nozzles {
    every panel: Panel { not panel.edge(van).faces(nozzle.position) }
  }
}

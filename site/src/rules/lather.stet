// Where lather comes and goes in one tick, and what the tires feel of it.
import ./bodywork { Bodywork }
import ./fans { Fan }
import ./floor { Floor }
import ./panels { Panel }
import ./van { Grip, axle_offset, tick_seconds }
import ./vector { Pose, xy }

// These are in tiles' worth of lather a second, from one soapy panel or one jet.
const drip_rate = 0.9
const pooling_rate = 0.2
const sluicing_rate = 1.5

pub fn spread_lather(edit floor: Floor, body: Bodywork, van: Pose, fans: [Fan], ticks: Int) {
  floor.drain(tick_seconds)
  for panel in Panel.all {
    if body.stage(panel).is_soapy() {
      floor.add_lather(panel.edge(van).middle(), drip_rate * tick_seconds)
    }
  }

  for fan in fans {
    if fan.is_buried() { continue }
    rate = if fan.liquid == :soap { pooling_rate } else { -sluicing_rate }

    // A jet falls along its length, on one spot after another.
    along = F64(ticks % 10 + 1) / 10.0
    for jet in fan.jets {
      floor.add_lather(jet.ray.point_at(jet.length * along), rate * tick_seconds)
    }
  }
}

pub fn grip_under(van: Pose, floor: Floor) -> Grip {
  Grip {
    front: floor.grip_at(van.to_world(xy(axle_offset, 0))),
    rear: floor.grip_at(van.to_world(xy(-axle_offset, 0))),
  }
}

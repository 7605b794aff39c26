// One trip through a bay, from the start to the exit.
import ./barriers { in_the_way_of, in_the_way_of_the_van, spray_barriers, van_barriers }
import ./bays { Bay, Layout }
import ./bodywork { Bodywork }
import ./coat { Coat, Treatment }
import ./contact { Brush }
import ./fans { Fan, are_aimed, throw_fans }
import ./floor { Floor }
import ./motion { has_mouth_inside, is_van_clear, move_among }
import ./panels { Panel }
import ./plan { Design }
import ./shapes { Solid }
import ./spray { Liquid }
import ./van { Controls, Grip, Van, axle_offset, tick_seconds, ticks_a_second }
import ./vector { Pose, Vector, xy }

// These are in tiles' worth of lather a second, from one soapy panel or one jet.
const drip_rate = 0.9
const pooling_rate = 0.2
const sluicing_rate = 1.5

pub type Run {
  pub readonly layout: Layout,
  pub readonly van: Van,
  pub readonly body: Bodywork = Bodywork(),
  pub readonly floor: Floor = Floor(),
  pub readonly fans: List<Fan> = [],
  pub readonly ticks: Int = 0,

  // In the last tick: the panels that changed stage, where brushes touched the van, and how fast it
  // hit anything hard.
  pub readonly changed: List<Panel> = [],
  pub readonly rubs: List<Vector> = [],
  pub readonly impact: F64 = 0.0,

  // These follow from the layout, and are kept so that a tick needn't list them again.
  stops_van: List<Solid>,
  stops_spray: List<List<Solid>>,
}
  claim @stops_spray.size == @layout.nozzles.size and every index, nozzle in @layout.nozzles {
    identical(@stops_spray[index], in_the_way_of(nozzle, @layout))
  }
  claim identical(@stops_van, in_the_way_of_the_van(@layout))

spec fn is_sprayed(panel: Panel, fans: [Fan], liquid: Liquid) -> Bool {
  any fan in fans { fan.liquid == liquid and fan.wets(panel) }
}

spec fn is_brushed(panel: Panel, pose: Pose, brushes: [Brush]) -> Bool {
  any brush in brushes { brush.touches(panel.edge(pose)) }
}

// This is apart from Liquid's own column, so that a slip there is caught.
spec fn work_of(liquid: Liquid) -> Treatment {
  match liquid {
    :soap => :soap
    :water => :rinse
    :mud => :mud
  }
}

spec fn sprays_on(panel: Panel, fans: [Fan]) -> [Treatment] {
  fans.filter(fan => fan.wets(panel)).map(fan => work_of(fan.liquid))
}

// One dose from each nozzle that wets the panel, and then a scrub if any brush touches it.
spec fn doses_for(panel: Panel, pose: Pose, fans: [Fan], brushes: [Brush]) -> [Treatment] {
  claim result.has(:soap) == is_sprayed(panel, fans, :soap)
  claim result.has(:scrub) == is_brushed(panel, pose, brushes)
  claim result.has(:rinse) == is_sprayed(panel, fans, :water)
  claim result.has(:mud) == is_sprayed(panel, fans, :mud)

  sprays_on(panel, fans) + if is_brushed(panel, pose, brushes) { [Treatment.scrub] } else { [] }
}

pub fn Run.new(bay: Bay) -> Run {
  claim identical(result.layout, bay.layout())
  claim result.ticks == 0 and result.is_aimed()
  claim every panel: Panel { identical(result.body.coat(panel), Coat()) }

  Run.laid_out(bay.layout())
}

// This and `new` are the only ways to begin a run, so no other layout is ever driven.
pub fn Run.in_design(design: Design) -> Run {
  claim identical(result.layout, design.layout())
  claim result.ticks == 0 and result.is_aimed()
  claim every panel: Panel { identical(result.body.coat(panel), Coat()) }

  Run.laid_out(design.layout())
}

fn Run.laid_out(take layout: Layout) -> Run {
  var run = Run {
    van: Van { position: layout.start },
    stops_van: van_barriers(layout),
    stops_spray: spray_barriers(layout),
    layout,
  }

  run.aim_nozzles()
  run
}

pub fn Run.is_over(self) -> Bool { @van.position.x > @layout.exit.x }

pub fn Run.grip(self) -> Grip {
  pose = @van.pose()
  Grip {
    front: @floor.grip_at(pose.to_world(xy(axle_offset, 0))),
    rear: @floor.grip_at(pose.to_world(xy(-axle_offset, 0))),
  }
}

// The clock starts at the first touch of the pedal.
pub fn Run.tick(edit self, controls: Controls) {
  // Once the van is out, nothing changes, so the strip and the inspection see the same van.
  claim if (old self).is_over() { identical(self, old self) }

  spec is_running = not (old self).is_over() and (old @ticks != 0 or controls.pedal != 0)
  claim if is_running {
    @ticks == old @ticks + 1 and @is_aimed()
  } else {
    identical(self, old self)
  }

  claim identical(@layout, old @layout)

  // No driving forces the van into a wall, a pillar, a nozzle or a brush's shaft.
  claim if is_van_clear((old @van).pose(), @stops_van) { is_van_clear(@van.pose(), @stops_van) }

  // Nor does it get a nozzle's mouth, where the jets start, inside the van.
  claim if not has_mouth_inside((old @van).pose(), @layout.nozzles) {
    not has_mouth_inside(@van.pose(), @layout.nozzles)
  }

  // Each panel gets the treatment of every machine that reaches it, and no other.
  claim if is_running {
    every panel: Panel {
      doses = doses_for(panel, @van.pose(), @fans, @layout.brushes)
      identical(@body.coat(panel), (old @body).coat(panel).after_all(doses))
    }
  }

  // A panel never gets to a stage away from that stage's machine, and only mud spoils a clean one.
  claim every panel: Panel {
    (was, now) = ((old @body).stage(panel), @body.stage(panel))
    now == was or match now {
      :soaped => is_sprayed(panel, @fans, :soap)
      :scrubbed => is_brushed(panel, @van.pose(), @layout.brushes)
      :clean => is_sprayed(panel, @fans, :water)
      :muddy =>
        is_sprayed(panel, @fans, :mud) or (was != :clean and is_sprayed(panel, @fans, :water))
    }
  }

  if @is_over() or (@ticks == 0 and controls.pedal == 0) { return }
  @ticks += 1
  @move_van(controls)
  @aim_nozzles()
  @wash()
  @spread_lather()
}

fn Run.move_van(edit self, controls: Controls) {
  claim identical(self, Run { ..old self, van: @van, rubs: @rubs, impact: @impact })

  (@rubs, @impact) = move_among(edit @van, controls, @grip(), @layout, @stops_van)
}

fn Run.aim_nozzles(edit self) {
  @fans = throw_fans(@layout.nozzles, @van.pose(), @stops_spray)
}

spec fn Run.is_aimed(self) -> Bool { are_aimed(@fans, @layout, @van.pose()) }

fn Run.wash(edit self) {
  claim identical(self, Run { ..old self, body: @body, changed: @changed })
  claim every panel: Panel {
    doses = doses_for(panel, @van.pose(), @fans, @layout.brushes)
    identical(@body.coat(panel), (old @body).coat(panel).after_all(doses))
  }

  pose = @van.pose()
  @changed.clear()
  for at, panel in Panel.all {
    invariant every other: Panel {
      was = (old @body).coat(other)
      doses = doses_for(other, pose, @fans, @layout.brushes)
      identical(@body.coat(other), if Int(other) < at { was.after_all(doses) } else { was })
    }

    before = @body.stage(panel)
    wash_panel(edit @body, panel, pose, @fans, @layout.brushes)
    if @body.stage(panel) != before { @changed.push(panel) }
  }
}

fn wash_panel(edit body: Bodywork, panel: Panel, pose: Pose, fans: [Fan], brushes: [Brush]) {
  spec was = (old body).coat(panel)
  claim identical(body.coat(panel), was.after_all(doses_for(panel, pose, fans, brushes)))
  claim every other: Panel {
    other == panel or identical(body.coat(other), (old body).coat(other))
  }

  // Nothing changes unless a jet ends on the panel or a brush touches it.
  spec is_wetted = any fan in fans {
    any jet in fan.jets { jet.panel == panel }
  }

  claim is_wetted or is_brushed(panel, pose, brushes) or identical(body, old body)

  for at, fan in fans {
    invariant identical(body.coat(panel), was.after_all(sprays_on(panel, fans[..at])))
    invariant every other: Panel {
      other == panel or identical(body.coat(other), (old body).coat(other))
    }

    if fan.jets.any(jet => jet.panel == panel) { body.treat(panel, fan.liquid.treatment) }
  }

  if brushes.any(brush => brush.touches(panel.edge(pose))) { body.treat(panel, :scrub) }
}

fn Run.spread_lather(edit self) {
  @floor.drain(tick_seconds)
  pose = @van.pose()
  for panel in Panel.all {
    if @body.stage(panel).is_soapy() {
      @floor.add_lather(panel.edge(pose).middle(), drip_rate * tick_seconds)
    }
  }

  for fan in @fans {
    if fan.is_buried() { continue }
    rate = if fan.liquid == :soap { pooling_rate } else { -sluicing_rate }

    // A jet falls along its length, on one spot after another.
    along = F64(@ticks % 10 + 1) / 10.0
    for jet in fan.jets {
      @floor.add_lather(jet.ray.point_at(jet.length * along), rate * tick_seconds)
    }
  }
}

pub fn clock_text(ticks: Int) -> Text { "{(F64(ticks) / F64(ticks_a_second)).to_fixed(2)} s" }

expect clock_text(0) == "0.00 s" and clock_text(12305) == "123.05 s"

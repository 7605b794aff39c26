// One trip through a bay, from the start to the exit.
import ./barriers { in_the_way_of, in_the_way_of_the_van, spray_barriers, van_barriers }
import ./bays { Bay, Layout }
import ./bodywork { Bodywork }
import ./coat { Coat }
import ./fans { Fan, are_aimed, throw_fans }
import ./floor { Floor }
import ./lather { grip_under, spread_lather }
import ./motion { has_mouth_inside, is_van_clear, move_among }
import ./panels { Panel }
import ./plan { Design }
import ./shapes { Solid }
import ./van { Controls, Van }
import ./vector { Vector }
import ./washing { doses_for, is_brushed, is_sprayed, wash }

pub type Run {
  pub readonly layout: Layout,
  pub readonly van: Van,
  pub readonly body: Bodywork = Bodywork(),
  pub readonly floor: Floor = Floor(),
  pub readonly fans: List<Fan> = [],
  pub readonly ticks: Int = 0,

  // In the last tick: the panels that changed stage, where brushes touched the van, and how fast it
  // hit anything hard.
  pub readonly changed: List<Panel> = [],
  pub readonly rubs: List<Vector> = [],
  pub readonly impact: F64 = 0.0,

  // These follow from the layout, and are kept so that a tick needn't list them again.
  stops_van: List<Solid>,
  stops_spray: List<List<Solid>>,
}
  claim @stops_spray.size == @layout.nozzles.size and every index, nozzle in @layout.nozzles {
    identical(@stops_spray[index], in_the_way_of(nozzle, @layout))
  }
  claim identical(@stops_van, in_the_way_of_the_van(@layout))

pub fn Run.new(bay: Bay) -> Run {
  claim identical(result.layout, bay.layout())
  claim result.ticks == 0 and result.is_aimed()
  claim every panel: Panel { identical(result.body.coat(panel), Coat()) }

  Run.laid_out(bay.layout())
}

// This and `new` are the only ways to begin a run, so no other layout is ever driven.
pub fn Run.in_design(design: Design) -> Run {
  claim identical(result.layout, design.layout())
  claim result.ticks == 0 and result.is_aimed()
  claim every panel: Panel { identical(result.body.coat(panel), Coat()) }

  Run.laid_out(design.layout())
}

fn Run.laid_out(take layout: Layout) -> Run {
  var run = Run {
    van: Van { position: layout.start },
    stops_van: van_barriers(layout),
    stops_spray: spray_barriers(layout),
    layout,
  }

  run.aim_nozzles()
  run
}

pub fn Run.is_over(self) -> Bool { @van.position.x > @layout.exit.x }

// The clock starts at the first touch of the pedal.
pub fn Run.tick(edit self, controls: Controls) {
  // Once the van is out, nothing changes, so the strip and the inspection see the same van.
  claim if (old self).is_over() { identical(self, old self) }

  spec is_running = not (old self).is_over() and (old @ticks != 0 or controls.pedal != 0)
  claim if is_running {
    @ticks == old @ticks + 1 and @is_aimed()
  } else {
    identical(self, old self)
  }

  claim identical(@layout, old @layout)

  // No driving forces the van into a wall, a pillar, a nozzle or a brush's shaft.
  claim if is_van_clear((old @van).pose(), @stops_van) { is_van_clear(@van.pose(), @stops_van) }

  // Nor does it get a nozzle's mouth, where the jets start, inside the van.
  claim if not has_mouth_inside((old @van).pose(), @layout.nozzles) {
    not has_mouth_inside(@van.pose(), @layout.nozzles)
  }

  // Each panel gets the treatment of every machine that reaches it, and no other.
  claim if is_running {
    every panel: Panel {
      doses = doses_for(panel, @van.pose(), @fans, @layout.brushes)
      identical(@body.coat(panel), (old @body).coat(panel).after_all(doses))
    }
  }

  // A panel never gets to a stage away from that stage's machine, and only mud spoils a clean one.
  claim every panel: Panel {
    (was, now) = ((old @body).stage(panel), @body.stage(panel))
    now == was or match now {
      :soaped => is_sprayed(panel, @fans, :soap)
      :scrubbed => is_brushed(panel, @van.pose(), @layout.brushes)
      :clean => is_sprayed(panel, @fans, :water)
      :muddy =>
        is_sprayed(panel, @fans, :mud) or (was != :clean and is_sprayed(panel, @fans, :water))
    }
  }

  if @is_over() or (@ticks == 0 and controls.pedal == 0) { return }
  @ticks += 1
  @move_van(controls)
  @aim_nozzles()
  pose = @van.pose()
  @changed = wash(edit @body, pose, @fans, @layout.brushes)
  spread_lather(edit @floor, @body, pose, @fans, @ticks)
}

fn Run.move_van(edit self, controls: Controls) {
  claim identical(self, Run { ..old self, van: @van, rubs: @rubs, impact: @impact })

  grip = grip_under(@van.pose(), @floor)
  (@rubs, @impact) = move_among(edit @van, controls, grip, @layout, @stops_van)
}

fn Run.aim_nozzles(edit self) {
  @fans = throw_fans(@layout.nozzles, @van.pose(), @stops_spray)
}

spec fn Run.is_aimed(self) -> Bool { are_aimed(@fans, @layout, @van.pose()) }

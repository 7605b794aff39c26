// What one tick of the nozzles and the brushes does to the van's panels.
import ./bodywork { Bodywork }
import ./coat { Treatment }
import ./contact { Brush }
import ./fans { Fan }
import ./panels { Panel }
import ./spray { Liquid }
import ./vector { Pose }

// Returns the panels that changed stage.
pub fn wash(edit body: Bodywork, pose: Pose, fans: [Fan], brushes: [Brush]) -> List<Panel> {
  claim every panel: Panel {
    doses = doses_for(panel, pose, fans, brushes)
    identical(body.coat(panel), (old body).coat(panel).after_all(doses))
  }

  var changed = List<Panel>()
  for at, panel in Panel.all {
    invariant every other: Panel {
      was = (old body).coat(other)
      doses = doses_for(other, pose, fans, brushes)
      identical(body.coat(other), if Int(other) < at { was.after_all(doses) } else { was })
    }

    before = body.stage(panel)
    wash_panel(edit body, panel, pose, fans, brushes)
    if body.stage(panel) != before { changed.push(panel) }
  }

  changed
}

fn wash_panel(edit body: Bodywork, panel: Panel, pose: Pose, fans: [Fan], brushes: [Brush]) {
  spec was = (old body).coat(panel)
  claim identical(body.coat(panel), was.after_all(doses_for(panel, pose, fans, brushes)))
  claim every other: Panel {
    other == panel or identical(body.coat(other), (old body).coat(other))
  }

  for at, fan in fans {
    invariant identical(body.coat(panel), was.after_all(sprays_on(panel, fans[..at])))
    invariant every other: Panel {
      other == panel or identical(body.coat(other), (old body).coat(other))
    }

    if fan.jets.any(jet => jet.panel == panel) { body.treat(panel, fan.liquid.treatment) }
  }

  if brushes.any(brush => brush.touches(panel.edge(pose))) { body.treat(panel, :scrub) }
}

// The claims go by the functions below, which restate those above so that a slip is caught.

pub spec fn is_sprayed(panel: Panel, fans: [Fan], liquid: Liquid) -> Bool {
  any fan in fans { fan.liquid == liquid and fan.wets(panel) }
}

pub spec fn is_brushed(panel: Panel, pose: Pose, brushes: [Brush]) -> Bool {
  any brush in brushes { brush.touches(panel.edge(pose)) }
}

// This is apart from Liquid's own column, so that a slip there is caught.
spec fn work_of(liquid: Liquid) -> Treatment {
  match liquid {
    :soap => :soap
    :water => :rinse
    :mud => :mud
  }
}

spec fn sprays_on(panel: Panel, fans: [Fan]) -> [Treatment] {
  fans.filter(fan => fan.wets(panel)).map(fan => work_of(fan.liquid))
}

// One dose from each nozzle that wets the panel, and then a scrub if any brush touches it.
pub spec fn doses_for(panel: Panel, pose: Pose, fans: [Fan], brushes: [Brush]) -> [Treatment] {
  claim result.has(:soap) == is_sprayed(panel, fans, :soap)
  claim result.has(:scrub) == is_brushed(panel, pose, brushes)
  claim result.has(:rinse) == is_sprayed(panel, fans, :water)
  claim result.has(:mud) == is_sprayed(panel, fans, :mud)

  sprays_on(panel, fans) + if is_brushed(panel, pose, brushes) { [Treatment.scrub] } else { [] }
}

// The state of every panel, and what the inspection makes of it.
import ./coat { Coat, Stage, Treatment }
import ./panels { Panel, panel_count }

pub type Bodywork { coats: [Coat; panel_count] }

pub fn Bodywork.new() -> Bodywork {
  claim every panel: Panel { result.stage(panel) == :muddy }
  claim every panel: Panel { identical(result.coat(panel), Coat()) }

  Bodywork { coats: [Coat(); panel_count] }
}

pub spec fn Bodywork.coat(self, panel: Panel) -> Coat { @coats[Int(panel)] }

pub fn Bodywork.stage(self, panel: Panel) -> Stage {
  claim result == @coat(panel).stage

  @coats[Int(panel)].stage
}

pub fn Bodywork.warning(self, panel: Panel) -> Int? {
  claim result == @coat(panel).warning()

  @coats[Int(panel)].warning()
}

pub fn Bodywork.treat(edit self, panel: Panel, treatment: Treatment) {
  claim identical(@coat(panel), (old self).coat(panel).after(treatment))
  claim every other: Panel {
    other == panel or identical(@coat(other), (old self).coat(other))
  }

  @coats[Int(panel)].treat(treatment)
}

pub fn Bodywork.clean_count(self) -> Int { Panel.all.count(panel => @stage(panel) == :clean) }

// The panels that fail the inspection.
pub fn Bodywork.missed(self) -> List<Panel> {
  // Each muddy or soapy panel is listed once, and no other is.
  claim every panel: Panel {
    is_missed = @stage(panel) == :muddy or @stage(panel).is_soapy()
    result.count(listed => listed == panel) == if is_missed { 1 } else { 0 }
  }

  claim result.size == panel_count - @clean_count()

  // A van never passes as spotless unless it is.
  claim if result.is_empty() {
    every panel: Panel { @stage(panel) == :clean }
  }

  var missed = List<Panel>()
  for at, next in Panel.all {
    invariant missed.size + Panel.all[..at].count(panel => @stage(panel) == :clean) == at
    invariant every panel: Panel {
      is_listed = Int(panel) < at and @stage(panel) != :clean
      missed.count(listed => listed == panel) == if is_listed { 1 } else { 0 }
    }

    if @stage(next) != :clean { missed.push(next) }
  }

  missed
}

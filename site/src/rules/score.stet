// How a finished run is judged.
import ./bays { Bay }
import ./panels { Panel, panel_count }
import ./run { Run }
import ./van { ticks_a_second }

// A van that has missed no more than this many panels still earns a star.
pub const misses_for_a_star = 3

pub data Score { missed: Int, ticks: Int }

pub fn inspect(run: Run) -> Score {
  // The count is exactly the panels that are muddy or soapy.
  claim result.missed == Panel.all.count(panel => run.body.stage(panel) != :clean)
  claim result.missed == run.body.missed().size and result.ticks == run.ticks

  Score { missed: panel_count - run.body.clean_count(), ticks: run.ticks }
}

pub fn Score.stars(self, bay: Bay) -> Int {
  // No speed makes up for a dirty van.
  claim (result >= 2) == (@missed == 0)

  if @missed == 0 {
    if @ticks <= bay.par * ticks_a_second { 3 } else { 2 }
  } else {
    if @missed <= misses_for_a_star { 1 } else { 0 }
  }
}

// Only this file can reach inside a Run, so it also sets runs up for the tests of a tick's steps.
import ./coat { Stage, Treatment }
import ./contact { Brush }
import ./plan { Piece, empty_plan, place, plan_of, with_piece }
import ./spray { Nozzle }
import ./vector { xy }

// The van starts at (20, 12), pointing east.
pub const empty_hall = Layout { start: xy(20, 12), exit: xy(52, 12), nozzles: [], brushes: [] }

pub fn run_in(layout: Layout) -> Run { Run.laid_out(layout) }

pub fn parked_among(nozzles: [Nozzle], brushes: [Brush]) -> Run {
  Run.laid_out(Layout { ..empty_hall, nozzles, brushes })
}

// This is 5 m from the parked van's left side, and can wet all of it.
pub const on_the_left = Nozzle { liquid: :soap, position: xy(19.8, 5.75), aim: 90 }

pub fn straight_on(bay: Bay, until_x: F64) -> Run {
  var run = Run(bay)
  for _ in 0..1500 {
    if run.van.position.x < until_x { run.tick(Controls { pedal: 1 }) }
  }

  run
}

// Gives every panel the treatments that take it to a stage.
pub fn bring_to(edit run: Run, stage: Stage) {
  for treatment in [Treatment.soap, :scrub, :rinse][..Int(stage)] {
    for panel in Panel.all {
      for _ in 0..12 { run.body.treat(panel, treatment) }
    }
  }
}

// The clock is started by hand, so that the van needn't move.
pub fn stand(edit run: Run, ticks: Int) {
  run.ticks += 1
  for _ in 0..ticks { run.tick(Controls {}) }
}

pub fn put_van(edit run: Run, van: Van) {
  run.van = van
  run.aim_nozzles()
}

pub fn spill(edit run: Run, point: Vector, lather: F64) { run.floor.add_lather(point, lather) }

// A tick in which the van moves and nothing else happens, which is far quicker.
pub fn only_move(edit run: Run, controls: Controls) { run.move_van(controls) }

pub fn wetted(run: Run) -> List<Panel> {
  Panel.all.filter(panel => run.fans.any(fan => fan.jets.any(jet => jet.panel == panel)))
}

pub type Percent = Int where 0 <= it <= 100

test "the clock waits for the pedal, and no machine reaches the van at the start" {
  var run = Run(each(Bay.all))
  run.tick(Controls { steering: 1, handbrake: true })
  expect run.ticks == 0
  run.tick(Controls { pedal: -1 })
  for _ in 0..50 { run.tick(Controls {}) }
  expect run.ticks == 51 and Panel.all.all(panel => run.body.stage(panel) == :muddy)
}

test "driving straight through Learner Lane washes the sides, and misses both ends" {
  expect straight_on(:learner, 20.0).body.stage(:left_cab_door) == :soaped
  expect straight_on(:learner, 34.0).body.stage(:left_cab_door) == :scrubbed
  run = straight_on(:learner, 99.0)
  expect run.is_over()
  expect run.body.missed() == [:grille, :left_back_door, :right_back_door]
}

fn straight_through(design: Design) -> Run {
  var run = Run.in_design(design)
  for _ in 0..700 { run.tick(Controls { pedal: 1 }) }
  expect run.is_over()
  run
}

test "an empty hall washes nothing" {
  run = straight_through(empty_plan)
  expect (run.body.missed().size, run.ticks) == (15, 617)
}

test "a wall before Learner Lane's upper soap, or a pillar on it, leaves the left side muddy" {
  piece = each(Piece.wall(place(8, 8), place(18, 8)), Piece.pillar(place(13, 6), 20))
  run = straight_through(with_piece(plan_of(:learner), piece))
  expect (run.body.missed().size, run.ticks) == (9, 631)
  expect Panel.all.filter(panel => run.body.stage(panel) == :muddy)
    == [:left_headlight] + Panel.all.filter(panel => panel.side == :left)
  expect Panel.all.filter(panel => run.body.stage(panel).is_soapy())
    == [:grille, :left_back_door, :right_back_door]
}

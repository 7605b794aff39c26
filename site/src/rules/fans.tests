import ./barriers { van_barriers }
import ./bays { Bay }
import ./contact { Brush }
import ./plan { Piece, Plan, empty_plan, place }
import ./run { Percent, Run, on_the_left, parked_among, put_van, wetted }
import ./van { Controls }
import ./vector { Vector, xy }

test "a van that's pressed against a nozzle gets all thirteen of its jets" {
  var run = Run(:learner)
  put_van(edit run, Van { position: xy(13, 12), heading: (-90.0).to_radians() })
  for _ in 0..200 { run.tick(Controls { pedal: 1 }) }
  expect run.van.position.y < 9.0
  expect run.fans[0].jets.count(jet => jet.panel == :grille) == 13
}

fn wetted_when_parked(bay: Bay, position: Vector) -> List<Panel> {
  var run = Run(bay)
  put_van(edit run, Van { position })
  wetted(run)
}

test "a bay's own pillars and walls shelter the van" {
  expect wetted_when_parked(:backward, xy(39.5, 7)).is_empty()
  expect wetted_when_parked(:backward, xy(39.5, 10)).has(:grille)
  expect wetted_when_parked(:burst, xy(47, 17)).is_empty()
  expect wetted_when_parked(:burst, xy(40, 17)).has(:left_cab_door)
}

// In the four bays, no fan reaches another machine.
test "a brush's bristles and another nozzle's post shelter the van" {
  expect wetted(parked_among([on_the_left], [])).size == 5

  brush = Brush { center: xy(19.8, 8.5), turning: :clockwise, radius: 1.5 }
  expect wetted(parked_among([on_the_left], [brush])).is_empty()

  // Its post is at (19.8, 10).
  neighbor = Nozzle { liquid: :soap, position: xy(20.5, 10), aim: 0, reach: 0.1 }
  expect wetted(parked_among([on_the_left, neighbor], []))
    == [:left_wing, :left_cab_door, :left_wheel_arch, :left_tail]
}

const soap_above = Piece.nozzle(place(20, 5), :soap, 90, 56, 160)

// The van stands at (20, 12), with the handbrake and the throttle held.
fn soaped_after(ticks: Int, pieces: [Piece]) -> List<Panel> {
  var run = Run.in_design(Plan { ..empty_plan, start: place(20, 12), pieces })
  for _ in 0..ticks { run.tick(Controls { pedal: 1, handbrake: true }) }
  Panel.all.filter(panel => run.body.stage(panel) == :soaped)
}

test "another nozzle's spout shelters the van" {
  expect soaped_after(120, [soap_above, :nozzle(place(20, 8), :water, 0, 56, 160)])
    == [:left_wing, :left_cab_door]
  expect soaped_after(120, [soap_above, :nozzle(place(20, 6), :water, 0, 56, 160)]) == [:left_wing]
}

test "a spout stops neither its own jets nor those of a nozzle on the same spot" {
  left_side = Panel.all.filter(panel => panel.side == :left)
  expect soaped_after(12, [soap_above]) == left_side
  expect soaped_after(6, [soap_above, soap_above]) == left_side
}

// A nozzle on the grid, within two meters of the others, so that they often hide or bury each
// other.
type Step = Int where 0 <= it <= 4
data Huddled { across: Step, down: Step, aim: Percent }

fn Huddled.nozzle(self) -> Nozzle {
  position = xy(19, 6) + xy(F64(@across), F64(@down)) / 2.0
  Nozzle { liquid: :soap, position, aim: F64(@aim) * 3.6, spread: 90 }
}

// This goes by what stops the van, and not by the list of what stops spray.
test "a jet passes through nothing hard but a spout at its mouth, and stops only at something" (
  huddle: [Huddled; 4],
) {
  set_time_limit(2m)
  run = parked_among(huddle.map(member => member.nozzle()), [])
  for index, nozzle in run.layout.nozzles {
    spouts_at_mouth = run.layout.nozzles
      .map(other => other.spout())
      .filter(spout => spout.spine.to == nozzle.position)
    hard = van_barriers(run.layout).filter(solid => not spouts_at_mouth.has(solid))
    for jet in run.fans[index].jets {
      var walked = 0.0
      while walked < jet.length {
        expect hard.all(solid => solid.distance_to(jet.ray.point_at(walked)) > -1e-6)
        walked += 0.1
      }

      expect jet.length == nozzle.reach
        or jet.panel is not none
        or hard.any(solid => solid.distance_to(jet.end()) < 1e-6)
    }
  }
}

test "in a built-in bay, no jet comes to another nozzle's spout" {
  nozzles = each(Bay.all).layout().nozzles
  for nozzle in nozzles {
    spouts = nozzles.filter(other => other != nozzle).map(other => other.spout())
    expect nozzle.jets(Van { position: xy(99, 99) }.pose(), spouts)
      .all(jet => jet.length == nozzle.reach)
  }
}

import random
import ./bays { Bay }
import ./shapes { Segment }

pub fn place(x: F64, y: F64) -> Place { place_at(xy(x, y)) }

pub fn with_piece(plan: Plan, piece: Piece) -> Plan {
  Plan { ..plan, pieces: plan.pieces + [piece] }
}

test "a copy of a built-in bay has its start, its door and each of its machines" {
  bay = each(Bay.all)
  (original, copied) = (bay.layout(), plan_of(bay).layout())
  expect plan_of(bay).faults().is_empty()
  expect (copied.start, copied.exit) == (original.start, original.exit)
  expect plan_of(bay).pieces.size
    == original.nozzles.size + original.brushes.size + original.obstacles.size
  for nozzle in original.nozzles {
    expect copied.nozzles.has(Nozzle { ..nozzle, aim: nozzle.aim.floor_mod(360.0) })
  }

  for brush in original.brushes { expect copied.brushes.has(brush) }
  for solid in original.obstacles {
    reversed = Solid { ..solid, spine: Segment { from: solid.spine.to, to: solid.spine.from } }
    expect copied.obstacles.has(solid) or copied.obstacles.has(reversed)
  }
}

test "an empty hall has Learner Lane's start and door" {
  expect empty_plan == Plan { ..plan_of(:learner), pieces: [] }
}

fn faults_with(piece: Piece) -> List<Fault> { with_piece(empty_plan, piece).faults() }

// The van covers 1.3 to 6.7 m across, and 10.75 to 13.25 m down.
test faults_with {
  :pillar(place(4, 12), 10)                  => [:in_the_way(0)]
  :wall(place(4, 5), place(4, 19))           => [:in_the_way(0)]
  :wall(place(3, 12), place(5, 12))          => [:in_the_way(0)]
  :brush(place(8.5, 12), :clockwise, 40)     => [:in_the_way(0)]
  :brush(place(9, 12), :clockwise, 40)       => []
  :brush(place(9, 12), :clockwise, 45)       => []
  :brush(place(9, 12), :clockwise, 46)       => [:in_the_way(0)]
  :pillar(place(4, 14), 14)                  => []
  :pillar(place(4, 14), 15)                  => [:in_the_way(0)]
  :nozzle(place(7, 12), :soap, 180, 60, 160) => []
  :nozzle(place(7.5, 12), :soap, 0, 60, 160) => [:in_the_way(0)]
  :nozzle(place(4, 13), :mud, 270, 60, 160)  => [:in_the_way(0)]
  :wall(place(9, 5), place(10, 5))           => []
  :wall(place(9, 5), place(9.5, 5.5))        => [:short_wall(0)]
  :wall(place(9, 5), place(9, 5))            => [:short_wall(0)]
}

fn can_start_at(x: F64, y: F64) -> Bool {
  Plan { ..empty_plan, start: place(x, y) }.faults().is_empty()
}

test can_start_at {
  2.5, 12  => false
  3, 12    => false
  3.5, 12  => true
  51, 12   => false
  49.5, 12 => false
  49, 12   => true
  49, 5    => false
  48.5, 5  => true
  20, 1.5  => false
  20, 2    => true
  20, 22   => true
  20, 22.5 => false
  0, 0     => false
  52, 24   => false
}

// How far a point is from a van at the origin, written without the panels' table. It's 0 inside.
fn gap_to_van(point: Vector) -> F64 {
  folded = xy(point.x.abs(), point.y.abs())
  (shoulder, nose) = (xy(if point.x > 0.0 { 2.3 } else { 2.7 }, 1.25), xy(2.7, 0.5))
  is_behind_light = (nose - shoulder).cross(folded - shoulder) <= 0.0
  if folded.x <= 2.7 and folded.y <= 1.25 and is_behind_light { return 0.0 }

  edges = [(xy(0, 1.25), shoulder), (shoulder, nose), (nose, xy(2.7, 0))]
  gaps = edges.map(((from, to)) => (Segment { from, to }.nearest_to(folded) - folded).length())
  gaps.min() else panic("there are edges")
}

test "a piece is in the way just when walking along it comes to the van" (piece: Piece, seed: u32) {
  var rng = random.new(seed)
  middle = piece.solids()[0].spine.middle() * 2.0
  start = Place {
    x: (whole(middle.x) + rng.below(21) - 10).clamp(0, 104),
    y: (whole(middle.y) + rng.below(17) - 8).clamp(0, 48),
  }

  var gap = F64.infinity()
  for Solid { spine, radius } in piece.solids() {
    for step in 0..=1000 {
      point = spine.from + (spine.to - spine.from) * (F64(step) / 1000.0)
      gap = min(gap, gap_to_van(point - start.point()) - radius)
    }
  }

  if Plan { start, door: 24, pieces: [piece] }.faults().has(:in_the_way(0)) {
    expect gap < 0.03
  } else {
    expect gap > 0.0
  }
}

test "the order of the pieces, and of a wall's ends, makes no difference" (plan: Plan, seed: u32) {
  var other = copy plan, rng = random.new(seed)
  rng.shuffle(edit other.pieces)
  for edit piece in other.pieces {
    if piece is :wall(from, to) { piece = :wall(to, from) }
  }

  expect other.is_same_as(plan) and other.layout() == plan.layout()
}

test "any other difference makes another layout" (plan: Plan, piece: Piece, other: Piece) {
  base = Plan { ..plan, pieces: plan.pieces[..min(plan.pieces.size, 22)] }
  (one, two) = (with_piece(base, piece), with_piece(base, other))
  is_reversed = piece is :wall(from, to) and other == :wall(to, from)
  expect one.is_same_as(two) == (piece == other or is_reversed)
  expect not one.is_same_as(base) and not one.is_same_as(with_piece(one, piece))
  expect base.is_same_as(Plan { ..base, door: 24 }) == (base.door == 24)
  expect base.is_same_as(Plan { ..base, start: place(4, 12) }) == (base.start == place(4, 12))
}

// A layout as a player sets it out. It's all whole numbers, so it's saved and sent exactly.
import json { Json }
import ./bays { Layout }
import ./contact { Brush, Turning, is_apart_from }
import ./floor { hall_width }
import ./panels { Panel }
import ./shapes { Solid }
import ./spray { Liquid, Nozzle }
import ./van { Van }
import ./vector { Pose, Vector, xy }

pub const most_pieces = 24

// Places are counted in half meters, from the hall's top left corner. Column and Row repeat the
// hall's size, since saved bays and links depend on their limits, which mustn't change with it.
pub const places_a_meter = 2
pub type Column = Int where 0 <= it <= 104
pub type Row = Int where 0 <= it <= 48
pub type DoorRow = Int where 8 <= it <= 40
pub data Place { x: Column, y: Row }
pub Place is Json

// These are in degrees. An aim goes clockwise from east.
pub type Aim = Int where 0 <= it <= 359
pub type Spread = Int where 30 <= it <= 90

// These are in steps of 5 cm.
pub const steps_a_meter = 20
pub type Reach = Int where 80 <= it <= 280
pub type BrushRadius = Int where 30 <= it <= 60
pub type PillarRadius = Int where 10 <= it <= 40

pub type Piece =
  | nozzle(at: Place, liquid: Liquid, aim: Aim, spread: Spread, reach: Reach)
  | brush(at: Place, turning: Turning, radius: BrushRadius)
  | pillar(at: Place, radius: PillarRadius)
  | wall(from: Place, to: Place)

pub Piece is Json

pub type Pieces = List<Piece> where it.size <= most_pieces
pub data Plan { start: Place, door: DoorRow, pieces: Pieces }
pub Plan is Json

// Only a Design is ever saved, sent or driven.
pub type Design = Plan where it.faults().is_empty()

// It has Learner Lane's start and door.
pub const empty_plan = Plan { start: Place { x: 8, y: 24 }, door: 24, pieces: [] }

pub fn Place.point(self) -> Vector { xy(F64(@x), F64(@y)) / F64(places_a_meter) }

pub fn exit_at(door: DoorRow) -> Vector {
  Place { x: hall_width * places_a_meter, y: door }.point()
}

fn meters(steps: Int) -> F64 { F64(steps) / F64(steps_a_meter) }

// What stands in the hall, in meters.
pub type Fixture = nozzle(Nozzle) | brush(Brush) | obstacle(Solid)

pub fn Piece.fixture(self) -> Fixture {
  match self {
    :nozzle(at, liquid, aim, spread, reach) => :nozzle(Nozzle {
      liquid,
      position: at.point(),
      aim: F64(aim),
      spread: F64(spread),
      reach: meters(reach),
    })
    :brush(at, turning, radius) =>
      :brush(Brush { center: at.point(), turning, radius: meters(radius) })
    :pillar(at, radius) => :obstacle(shapes.pillar(at.point(), meters(radius)))
    :wall(from, to) => :obstacle(bays.wall(from.point(), to.point()))
  }
}

// All of the floor that a piece takes up.
fn Piece.solids(self) -> List<Solid> {
  match @fixture() {
    :nozzle(nozzle) => [nozzle.post(), nozzle.spout()]
    :brush(brush) => [brush.bristles()]
    :obstacle(solid) => [solid]
  }
}

fn Piece.touches(self, van: Pose) -> Bool { not @solids().all(solid => is_apart_from(van, solid)) }

fn Piece.is_short_wall(self) -> Bool {
  self is :wall(from, to) and (to.point() - from.point()).length() < 1.0
}

// No two different pieces have the same rank.
fn Piece.rank(self) -> List<Int> {
  match self {
    :nozzle(at, liquid, aim, spread, reach) => [0, Int(liquid), at.x, at.y, aim, spread, reach]
    :brush(at, turning, radius) => [1, at.x, at.y, Int(turning), radius]
    :wall(from, to) => [2, from.x, from.y, to.x, to.y]
    :pillar(at, radius) => [3, at.x, at.y, radius]
  }
}

fn Piece.facing_east(self) -> Piece {
  if self is :wall(from, to) and (to.x, to.y) < (from.x, from.y) { :wall(to, from) } else { self }
}

// Machines act on the van one after another. They're put in a standard order, so that plans which
// look the same also drive the same.
fn Plan.sorted_pieces(self) -> List<Piece> {
  @pieces.map(piece => piece.facing_east()).sorted_by(piece => piece.rank())
}

pub fn Plan.is_same_as(self, other: Plan) -> Bool {
  @start == other.start and @door == other.door and @sorted_pieces() == other.sorted_pieces()
}

pub fn Plan.in_standard_order(self) -> Plan { Plan { ..self, pieces: @sorted_pieces() } }

pub fn Plan.layout(self) -> Layout { lay_out(@start, @door, @sorted_pieces()) }

// A record that's kept for the "same" plan is never shown for one that drives differently.
pub proof fn same_plans_lay_out_alike(one: Plan, other: Plan) {
  require one.is_same_as(other)

  claim identical(one.layout(), other.layout())
}

fn lay_out(start: Place, door: DoorRow, pieces: [Piece]) -> Layout {
  var layout = Layout { start: start.point(), exit: exit_at(door), nozzles: [], brushes: [] }
  for piece in pieces {
    match piece.fixture() {
      :nozzle(nozzle) => layout.nozzles.push(nozzle)
      :brush(brush) => layout.brushes.push(brush)
      :obstacle(solid) => layout.obstacles.push(solid)
    }
  }

  layout
}

// Why a plan can't be driven. An index is a piece's.
pub type Fault = van_outside | in_the_way(index: Int) | short_wall(index: Int)

pub fn Plan.faults(self) -> List<Fault> {
  // In a Design, no piece touches the van, and no wall is under a meter long.
  claim if result.is_empty() {
    every piece in @pieces {
      not piece.is_short_wall() and not piece.touches(Van { position: @start.point() }.pose())
    }
  }

  van = Van { position: @start.point() }.pose()
  hall = lay_out(@start, @door, [])
  var faults = List<Fault>()

  // In the doorway, the van can poke out without touching a wall.
  is_inside = hall.walls().all(wall => is_apart_from(van, wall))
    and Panel.all.all(panel => van.to_world(panel.corner()).x < hall.exit.x)
  if not is_inside { faults.push(:van_outside) }

  for index, piece in @pieces {
    if piece.touches(van) { faults.push(:in_the_way(index)) }
    if piece.is_short_wall() { faults.push(:short_wall(index)) }
  }

  faults
}

fn whole(number: F64) -> Int {
  number.round().to_int() else panic("a bay's numbers are small")
}

fn place_at(point: Vector) -> Place {
  Place { x: whole(point.x * F64(places_a_meter)), y: whole(point.y * F64(places_a_meter)) }
}

fn steps_in(length: F64) -> Int { whole(length * F64(steps_a_meter)) }

// The built-in bays are all on the grid, and within the limits.
pub fn plan_of(bay: bays.Bay) -> Plan {
  layout = bay.layout()
  var pieces = List<Piece>()
  for Nozzle { liquid, position, aim, spread, reach } in layout.nozzles {
    degrees = whole(aim).floor_mod(360)
    pieces.push(:nozzle(place_at(position), liquid, degrees, whole(spread), steps_in(reach)))
  }

  for Brush { center, turning, radius } in layout.brushes {
    pieces.push(:brush(place_at(center), turning, steps_in(radius)))
  }

  for Solid { spine, radius } in layout.obstacles {
    (from, to) = (place_at(spine.from), place_at(spine.to))
    pieces.push(if from == to { :pillar(from, steps_in(radius)) } else { :wall(from, to) })
  }

  Plan { start: place_at(layout.start), door: place_at(layout.exit).y, pieces }
}

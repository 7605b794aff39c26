// A plan that's being edited, and what's selected in it. It may have faults until it's saved.
import ./bays { door_width }
import ./contact { Turning }
import ./plan { Fault, Piece, Place, Plan, exit_at, most_pieces, places_a_meter, steps_a_meter }
import ./plan { Aim, BrushRadius, Column, DoorRow, PillarRadius, Reach, Row, Spread }
import ./shapes { Segment, Solid }
import ./spray { Liquid }
import ./vector { xy }

pub type Item = start | door | piece(index: Int)

pub type Sketch { pub readonly plan: Plan, pub readonly selected: Item = :start }
  claim if @selected is :piece(index) { 0 <= index < @plan.pieces.size }

pub fn Sketch.new(plan: Plan) -> Sketch { Sketch { plan } }

pub fn Sketch.items(self) -> List<Item> {
  [Item.start, :door] + List.filled_by(@plan.pieces.size, index => Item.piece(index))
}

pub fn Sketch.select(edit self, item: Item) {
  require if item is :piece(index) { 0 <= index < @plan.pieces.size }

  @selected = item
}

pub fn Sketch.piece(self) -> Piece? {
  if @selected is :piece(index) { @plan.pieces[index] } else { none }
}

pub fn item_at_fault(fault: Fault) -> Item {
  match fault {
    :van_outside => :start
    :in_the_way(index) | :short_wall(index) => :piece(index)
  }
}

// Roughly the floor that an item covers, to mark it and to pick it by.
pub fn Sketch.outline(self, item: Item) -> Solid {
  around = match item {
    :start => (@plan.start.point(), xy(1.8, 0), 1.3)
    :door => (exit_at(@plan.door), xy(0, door_width / 2.0), 0.5)
    :piece(index) => return match @plan.pieces[index].fixture() {
      :nozzle(nozzle) => Solid { spine: nozzle.spout().spine, radius: nozzle.post().radius }
      :brush(brush) => brush.bristles()
      :obstacle(solid) => solid
    }
  }

  (middle, half, radius) = around
  Solid { spine: Segment { from: middle - half, to: middle + half }, radius }
}

pub table Kind | title: Str {
  nozzle       | "Nozzle"
  brush        | "Brush"
  pillar       | "Pillar"
  wall         | "Wall"
}

pub fn Sketch.is_full(self) -> Bool { @plan.pieces.size == most_pieces }

// Adds a piece and selects it, unless there are 24.
pub fn Sketch.add(edit self, kind: Kind) {
  claim @plan.pieces.size == min(old @plan.pieces.size + 1, 24)

  if @is_full() { return }
  at = @roomiest_place()
  @plan.pieces.push(match kind {
    :nozzle => :nozzle(at, :soap, 90, 56, 8 * steps_a_meter)
    :brush => :brush(at, :clockwise, 2 * steps_a_meter)
    :pillar => :pillar(at, steps_a_meter)
    :wall => :wall(Place { ..at, x: at.x - 6 }, Place { ..at, x: at.x + 6 })
  })

  @selected = :piece(@plan.pieces.size - 1)
}

// Of the places with 4 m to spare, the nearest to the hall's middle. Failing that, the least
// crowded.
fn Sketch.roomiest_place(self) -> Place {
  outlines = @items().map(item => @outline(item))
  places = List.filled_by(11 * 5, n => Place { x: 12 + n % 11 * 8, y: 8 + n / 11 * 8 })
  best = places.min_by(place => {
    room = outlines.map(outline => outline.distance_to(place.point())).min() else 0.0
    (-min(room, 4.0), (place.point() - xy(26, 12)).length())
  })

  best else panic("there are places")
}

// Removes the selected piece, and selects the one before it.
pub fn Sketch.remove(edit self) {
  :piece(index) = @selected else return
  @plan.pieces.remove(index)
  @selected = if index > 0 { :piece(index - 1) } else { :start }
}

pub data Limits { least: Int, most: Int }

// The limits are those of plan.stet's types. A type can't be asked for its bounds, so this counts
// up from 0 to find them, when the page is built.
fn limits_of(number_of: fn(Int) -> Int?) -> Limits {
  var least = 0
  while number_of(least) is none { least += 1 }
  var most = least
  while number_of(most + 1) is not none { most += 1 }
  Limits { least, most }
}

// The numbers that a player sets. Their limits count steps, of which a unit has `steps`.
pub table Setting | title: Str | unit: Str | steps: Int     | limits: Limits {
  x               | "X"        | "m"       | places_a_meter | limits_of(n => Column.of(n))
  y               | "Y"        | "m"       | places_a_meter | limits_of(n => Row.of(n))
  end_x           | "End X"    | "m"       | places_a_meter | limits_of(n => Column.of(n))
  end_y           | "End Y"    | "m"       | places_a_meter | limits_of(n => Row.of(n))
  door            | "Y"        | "m"       | places_a_meter | limits_of(n => DoorRow.of(n))
  aim             | "Aim"      | "°"       | 1              | limits_of(n => Aim.of(n))
  spread          | "Spread"   | "°"       | 1              | limits_of(n => Spread.of(n))
  reach           | "Reach"    | "m"       | steps_a_meter  | limits_of(n => Reach.of(n))
  brush_radius    | "Radius"   | "m"       | steps_a_meter  | limits_of(n => BrushRadius.of(n))
  pillar_radius   | "Radius"   | "m"       | steps_a_meter  | limits_of(n => PillarRadius.of(n))
}

pub fn Setting.in_units(self, count: Int) -> F64 { F64(count) / F64(@steps) }

// The count of steps that's allowed and is nearest to so many units. An aim goes round.
pub fn Setting.nearest(self, units: F64) -> Int {
  claim @limits.least <= result <= @limits.most

  count = (units * F64(@steps)).round()
  (if self == :aim { count.floor_mod(360.0) } else { count }).to_int_clamped(
    @limits.least, @limits.most,
  )
}

// Each of the selected item's settings, in steps.
pub fn Sketch.settings(self) -> List<(Setting, Int)> {
  match @piece() {
    some(:nozzle(at, _, aim, spread, reach)) => [
      (:x, at.x),
      (:y, at.y),
      (:aim, aim),
      (:spread, spread),
      (:reach, reach),
    ]
    some(:brush(at, _, radius)) => [(:x, at.x), (:y, at.y), (:brush_radius, radius)]
    some(:pillar(at, radius)) => [(:x, at.x), (:y, at.y), (:pillar_radius, radius)]
    some(:wall(from, to)) => [(:x, from.x), (:y, from.y), (:end_x, to.x), (:end_y, to.y)]
    none if @selected == :door => [(:door, @plan.door)]
    none => [(:x, @plan.start.x), (:y, @plan.start.y)]
  }
}

// A setting that the selected item doesn't have changes nothing.
pub fn Sketch.set(edit self, setting: Setting, units: F64) {
  // The selected item gets the nearest number that's allowed, and keeps its others.
  claim @selected == old @selected and @settings().size == (old self).settings().size
  claim every index, (other, was) in (old self).settings() {
    @settings()[index] == (other, if other == setting { setting.nearest(units) } else { was })
  }

  // No other item changes.
  claim @selected == :start or @plan.start == old @plan.start
  claim @selected == :door or @plan.door == old @plan.door
  claim @plan.pieces.size == old @plan.pieces.size and every index, piece in old @plan.pieces {
    @selected == :piece(index) or @plan.pieces[index] == piece
  }

  count = setting.nearest(units)
  match (@selected, setting) {
    (:start, _) => set_place(edit @plan.start, setting, count)
    (:door, :door) => @plan.door = count
    (:door, _) => {}
    (:piece(index), _) => match edit @plan.pieces[index] {
      :nozzle(at, _, aim, spread, reach) => match setting {
        :aim => aim = count
        :spread => spread = count
        :reach => reach = count
        else => set_place(edit at, setting, count)
      }
      :brush(at, _, radius) => if setting == :brush_radius {
        radius = count
      } else {
        set_place(edit at, setting, count)
      }
      :pillar(at, radius) => if setting == :pillar_radius {
        radius = count
      } else {
        set_place(edit at, setting, count)
      }
      :wall(from, to) => match setting {
        :end_x => to.x = count
        :end_y => to.y = count
        else => set_place(edit from, setting, count)
      }
    }
  }
}

fn set_place(edit place: Place, setting: Setting, count: Int) {
  if setting == :x { place.x = count }
  if setting == :y { place.y = count }
}

pub fn Sketch.set_liquid(edit self, chosen: Liquid) {
  :piece(index) = @selected else return
  if edit @plan.pieces[index] is :nozzle(_, liquid, _, _, _) { liquid = chosen }
}

pub fn Sketch.set_turning(edit self, chosen: Turning) {
  :piece(index) = @selected else return
  if edit @plan.pieces[index] is :brush(_, turning, _) { turning = chosen }
}

// Moves the selected item by so many places, or as far as the grid lets all of it go.
pub fn Sketch.shift(edit self, across: Int, down: Int) {
  @shift_together([:x, :end_x], across)
  @shift_together([:y, :end_y, :door], down)
}

fn Sketch.shift_together(edit self, axis: [Setting], places: Int) {
  moving = @settings().filter(((setting, _)) => axis.has(setting))
  var allowed = places
  for (setting, count) in moving {
    allowed = allowed.clamp(setting.limits.least - count, setting.limits.most - count)
  }

  for (setting, count) in moving { @set(setting, setting.in_units(count + allowed)) }
}

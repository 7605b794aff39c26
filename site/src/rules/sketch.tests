import ./plan { empty_plan, place, plan_of }

fn sketch_of(piece: Piece) -> Sketch {
  Sketch { plan: Plan { ..empty_plan, pieces: [piece] }, selected: :piece(0) }
}

test "24 pieces can be added, each in a clear place of its own, and a 25th can't" {
  kind = each(Kind.all)
  var sketch = Sketch(empty_plan)
  for _ in 0..24 { sketch.add(kind) }
  expect sketch.selected == :piece(23) and sketch.plan.faults().is_empty()
  expect Set.of(sketch.plan.pieces).size == 24

  full = copy sketch
  sketch.add(kind)
  expect sketch == full
}

test "removing takes out just the selected piece, and never the van or the door" {
  pieces = plan_of(:learner).pieces
  var sketch = Sketch(plan_of(:learner))
  for item in [Item.start, :door, :piece(2)] {
    sketch.select(item)
    sketch.remove()
  }

  expect sketch.plan == Plan { ..empty_plan, pieces: pieces[..2] + pieces[3..] }
  expect sketch.selected == :piece(1)
}

fn snapped(setting: Setting, units: F64) -> Text {
  setting.in_units(setting.nearest(units)).to_fixed(2)
}

// These numbers are README.md's, and aren't taken from plan.stet, so that a slip there is caught.
test snapped {
  :x, -1.0             => "0.00"
  :x, 12.3             => "12.50"
  :end_x, 1e300        => "52.00"
  :y, 25.0             => "24.00"
  :door, 3.5           => "4.00"
  :door, 20.5          => "20.00"
  :aim, -90.0          => "270.00"
  :aim, 359.6          => "0.00"
  :spread, 29.0        => "30.00"
  :spread, 91.0        => "90.00"
  :reach, 3.0          => "4.00"
  :reach, 9.57         => "9.55"
  :reach, 15.0         => "14.00"
  :brush_radius, 1.0   => "1.50"
  :brush_radius, 4.0   => "3.00"
  :pillar_radius, 0.0  => "0.50"
  :pillar_radius, 2.05 => "2.00"
}

test "a setting changes itself and nothing else" (piece: Piece, setting: Setting, units: F64) {
  for item in [Item.start, :door, :piece(0)] {
    var sketch = sketch_of(piece)
    sketch.select(item)
    before = copy sketch
    sketch.set(setting, units)
    expect sketch.settings() == before.settings().map(((other, count)) => {
      (other, if other == setting { setting.nearest(units) } else { count })
    })

    for (other, count) in before.settings() { sketch.set(other, other.in_units(count)) }
    expect sketch == before
  }
}

test "a wall keeps its shape when it's pushed against the edge of the grid" {
  var sketch = sketch_of(:wall(place(8, 8), place(18, 2)))
  sketch.shift(1, -1)
  expect sketch.piece() == :wall(place(8.5, 7.5), place(18.5, 1.5))
  sketch.shift(200, -200)
  expect sketch.piece() == :wall(place(42, 6), place(52, 0))
}

test "the door moves only along its wall" {
  var sketch = Sketch(empty_plan)
  sketch.select(:door)
  sketch.shift(-5, 99)
  expect sketch.plan == Plan { ..empty_plan, door: 40 }
}

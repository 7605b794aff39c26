import ./plan { Piece, Plan, empty_plan, place }
import ./vector { xy }

const crowd = Plan {
  ..empty_plan,
  pieces: [
    :pillar(place(21, 12), 10),
    :brush(place(20, 12), :clockwise, 60),
    :pillar(place(20, 12), 10),
    :wall(place(30, 5), place(31, 5)),
    :nozzle(place(40, 5), :soap, 90, 56, 160),
  ],
}

fn picked(x: F64, y: F64) -> Item? { item_at(Sketch(crowd), xy(x, y), 1.0) }

test picked {
  4.0, 12.0  => some(:start)
  52.0, 15.0 => some(:door)
  21.2, 12.0 => some(:piece(0))
  18.0, 12.0 => some(:piece(1))
  22.5, 12.0 => some(:piece(1))
  30.5, 6.3  => some(:piece(3))
  30.5, 6.4  => none
  40.0, 4.0  => some(:piece(4))
}

fn dragged(index: Int, from: Vector, to: Vector) -> Piece? {
  var sketch = Sketch(crowd)
  sketch.select(:piece(index))
  (try grab(edit sketch, from, 3.0)).sketch_at(to).piece()
}

test "a drag moves what's held, by whole places" {
  expect dragged(2, xy(20.1, 12), xy(30.4, 10)) == :pillar(place(30.5, 10), 10)
  expect dragged(2, xy(20, 12), xy(-9, 99)) == :pillar(place(0, 24), 10)
  expect dragged(3, xy(30.5, 6), xy(20.5, 4)) == :wall(place(20, 3), place(21, 3))
  expect dragged(3, xy(29, 5), xy(25, 7)) == :wall(place(26, 7), place(31, 5))
  expect dragged(3, xy(31, 5), xy(35, 9)) == :wall(place(30, 5), place(35, 9))
  expect dragged(4, xy(40, 9), xy(43, 2)) == :nozzle(place(40, 5), :soap, 315, 56, 160)
  expect dragged(4, xy(40, 6), xy(43, 6)) == :nozzle(place(43, 5), :soap, 90, 56, 160)
  expect dragged(4, xy(10, 22), xy(43, 6)) is none
}

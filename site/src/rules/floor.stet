// The floor of the hall, and the lather that lies on it.
import ./vector { Vector, xy }

// These are in meters, and each tile is one meter square.
pub const hall_width = 52
pub const hall_depth = 24

const grip_on_lather = 0.3
const seconds_to_drain = 45.0

// Each tile has from 0 to 1 of lather. They're in rows, from the top left.
pub type Floor { pub readonly tiles: List<F64> } where tiles.size == hall_width * hall_depth
  claim every lather in @tiles { 0.0 <= lather <= 1.0 }

pub fn Floor.new() -> Floor { Floor { tiles: List.filled(hall_width * hall_depth, 0.0) } }

pub fn tile_center(index: Int) -> Vector {
  xy(F64(index % hall_width), F64(index / hall_width)) + 0.5
}

fn tile_at(point: Vector) -> Int? {
  column = try point.x.floor().to_int(low: 0, high: hall_width - 1)
  row = try point.y.floor().to_int(low: 0, high: hall_depth - 1)
  row * hall_width + column
}

// A negative amount washes lather away.
pub fn Floor.add_lather(edit self, point: Vector, amount: F64) {
  proved require amount.is_finite()

  index = tile_at(point) else return
  @tiles[index] = (@tiles[index] + amount).clamp(0.0, 1.0)
}

pub fn Floor.drain(edit self, seconds: F64) {
  proved require 0.0 <= seconds <= 1e6

  for edit lather in @tiles { lather = max(lather - seconds / seconds_to_drain, 0.0) }
}

// The ground outside the hall is dry.
pub fn Floor.grip_at(self, point: Vector) -> F64 {
  // Lather never adds grip, and never takes so much that the van is stranded.
  claim 0.29 <= result <= 1.0

  spec lather = if tile_at(point) is some(tile) { @tiles[tile] } else { 0.0 }
  claim (result - (1.0 - 0.7 * lather)).abs() <= 1e-9

  index = tile_at(point) else return 1.0
  1.0 - @tiles[index] * (1.0 - grip_on_lather)
}

// Which part of the hall the canvas shows.
import ../rules/floor { hall_depth, hall_width }
import ../rules/vector { Vector, xy }

// The hall, its walls and a little of the yard beyond the exit.
pub const top_left = xy(-1, -1)
pub const extent = xy(F64(hall_width) + 5.0, F64(hall_depth) + 2.0)

// Below this many pixels to a meter, the panels are too small to tell apart.
const least_scale = 14.0

// `corner` is the point of the floor that's at the top left of the canvas.
pub data Camera { corner: Vector, scale: F64 }

pub fn whole_hall(canvas: Vector) -> Camera {
  scale = min(canvas.x / extent.x, canvas.y / extent.y)
  Camera { corner: top_left + (extent - canvas / scale) / 2.0, scale }
}

// This shows the whole hall if it fits, and otherwise follows the van.
pub fn frame(canvas: Vector, van: Vector) -> Camera {
  scale = max(whole_hall(canvas).scale, least_scale)
  seen = canvas / scale
  target = van - top_left
  shift = xy(follow(target.x, seen.x, extent.x), follow(target.y, seen.y, extent.y))
  Camera { corner: top_left + shift, scale }
}

fn follow(target: F64, seen: F64, whole: F64) -> F64 {
  if seen >= whole { (whole - seen) / 2.0 } else { (target - seen / 2.0).clamp(0.0, whole - seen) }
}

expect whole_hall(xy(285, 280)) == Camera { corner: xy(-1, -16), scale: 5 }
expect frame(xy(1140, 600), xy(4, 4)) == Camera { corner: xy(-1, -3), scale: 20 }
expect frame(xy(280, 280), xy(30, 4)) == Camera { corner: xy(20, -1), scale: 14 }
expect frame(xy(280, 280), xy(52, 12)) == Camera { corner: xy(36, 2), scale: 14 }

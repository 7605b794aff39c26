// Draws the floor, the lather on it and the walls.
import browser
import ../rules/bays { Layout, door_width }
import ../rules/floor { Floor, hall_depth, hall_width, tile_center }
import ../rules/shapes { Solid }
import ../rules/vector { Vector, xy }
import ./drawing { Pen, add_circle, disc, label, line, scatter }

pub const shadow = "rgb(2 8 20 / 0.4)"
pub const shadow_shift = xy(0.2, 0.35)

pub fn draw_floor(pen: Pen, layout: Layout) {
  light = pen.create_radial_gradient(26, 10, 3, 26, 12, 32)
  light.add_color_stop(0, "#24506b")
  light.add_color_stop(1, "#152e48")
  pen.fill_style = light
  pen.fill_rect(0, 0, hall_width, hall_depth)

  pen.fill_style = "rgb(255 255 255 / 0.035)"
  for y in 0..hall_depth by 2 {
    for x in y % 4..hall_width by 4 { pen.fill_rect(x, y, 2, 2) }
  }

  draw_exit(pen, layout.exit)
}

fn draw_exit(pen: Pen, exit: Vector) {
  top = exit.y - door_width / 2.0
  glow = pen.create_linear_gradient(exit.x - 4.0, 0, exit.x + 4.0, 0)
  glow.add_color_stop(0, "rgb(110 240 160 / 0)")
  glow.add_color_stop(0.5, "rgb(110 240 160 / 0.35)")
  glow.add_color_stop(1, "rgb(110 240 160 / 0)")
  pen.fill_style = glow
  pen.fill_rect(exit.x - 4.0, top, 8, door_width)

  square = door_width / 14.0
  pen.fill_style = "#e9fff1"
  for row in 0..14 {
    pen.fill_rect(exit.x - F64(row % 2) * square, top + F64(row) * square, square, square)
  }

  label(pen, "EXIT", exit + xy(2.1, 0), 1.0, "#9dffc4")
}

pub fn draw_lather(pen: Pen, floor: Floor) {
  draw_blobs(pen, floor, size: 0.8, wander: 0.4, color: "rgb(255 170 225 / 0.26)")
  draw_blobs(pen, floor, size: 0.36, wander: -0.9, color: "rgb(255 235 248 / 0.3)")
  draw_blobs(pen, floor, size: 0.12, wander: 1.3, color: "rgb(255 255 255 / 0.5)")
}

// One path holds them all, so that they merge into a puddle.
fn draw_blobs(pen: Pen, floor: Floor, size: F64, wander: F64, color: Str) {
  pen.begin_path()
  for index, lather in floor.tiles {
    if lather < 0.03 { continue }
    shift = (xy(scatter(index), scatter(-index)) - 0.5) * wander
    add_circle(pen, tile_center(index) + shift, size * lather.sqrt())
  }

  pen.fill_style = color
  pen.fill()
}

// Each layer is drawn for all the walls before the next, so that their corners join.
pub fn draw_walls(pen: Pen, walls: [Solid]) {
  for wall in walls { draw_solid(pen, wall, shadow_shift, 1.0, shadow) }
  for wall in walls { draw_solid(pen, wall, xy(0, 0), 1.0, "#7fa3bd") }
  for wall in walls { draw_solid(pen, wall, xy(0, -0.05), 0.65, "#d3e6f2") }
}

fn draw_solid(pen: Pen, solid: Solid, shift: Vector, thickness: F64, color: Str) {
  (from, to) = (solid.spine.from + shift, solid.spine.to + shift)
  radius = solid.radius * thickness
  if from == to {
    disc(pen, from, radius, color)
  } else {
    line(pen, [from, to], radius * 2.0, color)
  }
}

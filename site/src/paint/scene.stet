// Draws a whole frame.
import browser
import ../rules/bays { Layout }
import ../rules/bodywork { Bodywork }
import ../rules/fans { Fan }
import ../rules/run { Run }
import ../rules/van { Van }
import ../rules/vector { Vector, xy }
import ./camera
import ./effects { Effects }
import ./hall
import ./machines
import ./drawing { Pen }
import ./vehicle

pub fn draw(pen: Pen, run: Run, effects: Effects, time: F64, follows_van: Bool = true) {
  begin_frame(pen, if follows_van { run.van.position } else { none })
  hall.draw_floor(pen, run.layout)
  effects.draw_marks(pen)
  hall.draw_lather(pen, run.floor)
  draw_under_van(pen, run.layout, run.fans, time)
  vehicle.draw_van(pen, run.van, run.body)
  effects.draw_specks(pen)
  draw_over_van(pen, run.layout)
}

// The whole hall, with the van at its start.
pub fn draw_still(pen: Pen, layout: Layout, fans: [Fan], time: F64) {
  begin_frame(pen, none)
  hall.draw_floor(pen, layout)
  draw_under_van(pen, layout, fans, time)
  vehicle.draw_van(pen, Van { position: layout.start }, Bodywork())
  draw_over_van(pen, layout)
}

fn draw_under_van(pen: Pen, layout: Layout, fans: [Fan], time: F64) {
  for brush in layout.brushes { machines.draw_brush(pen, brush, time) }
  for index, nozzle in layout.nozzles { machines.draw_spray(pen, nozzle, fans[index], time) }
}

fn draw_over_van(pen: Pen, layout: Layout) {
  hall.draw_walls(pen, layout.walls())
  for nozzle in layout.nozzles { machines.draw_nozzle(pen, nozzle) }
}

// Gives the canvas one pixel for each of the screen's, wipes it and sets the pen to draw in meters.
// With no van to follow, the whole hall shows however small it is.
fn begin_frame(pen: Pen, van: Vector?) {
  canvas = pen.canvas
  size = xy(F64(canvas.client_width), F64(canvas.client_height))
  density = min(window.device_pixel_ratio, 2.0)
  (width, height) = ((size.x * density).to_int_clamped(), (size.y * density).to_int_clamped())
  if canvas.width != width { canvas.width = width }
  if canvas.height != height { canvas.height = height }

  pen.reset_transform()
  pen.clear_rect(0, 0, width, height)
  shot = if van is some(position) { camera.frame(size, position) } else { camera.whole_hall(size) }
  pen.scale(shot.scale * density, shot.scale * density)
  pen.translate(-shot.corner.x, -shot.corner.y)
  pen.line_cap = :round
  pen.line_join = :round
}

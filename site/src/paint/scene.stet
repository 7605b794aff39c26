// Draws a whole frame.
import browser
import ../rules/run { Run }
import ../rules/vector { Vector, xy }
import ./camera
import ./effects { Effects }
import ./hall
import ./machines
import ./drawing { Pen }
import ./vehicle

pub fn draw(pen: Pen, run: Run, effects: Effects, time: F64, follows_van: Bool = true) {
  begin_frame(pen, if follows_van { run.van.position } else { none })
  hall.draw_floor(pen, run.layout)
  effects.draw_marks(pen)
  hall.draw_lather(pen, run.floor)
  for brush in run.layout.brushes { machines.draw_brush(pen, brush, time) }
  for index, nozzle in run.layout.nozzles {
    machines.draw_spray(pen, nozzle, run.fans[index], time)
  }

  vehicle.draw_van(pen, run.van, run.body)
  effects.draw_specks(pen)
  hall.draw_walls(pen, run.layout.walls())
  for nozzle in run.layout.nozzles { machines.draw_nozzle(pen, nozzle) }
}

// Gives the canvas one pixel for each of the screen's, wipes it and sets the pen to draw in meters.
fn begin_frame(pen: Pen, van: Vector?) {
  canvas = pen.canvas
  size = xy(F64(canvas.client_width), F64(canvas.client_height))
  density = min(window.device_pixel_ratio, 2.0)
  (width, height) = ((size.x * density).to_int_clamped(), (size.y * density).to_int_clamped())
  if canvas.width != width { canvas.width = width }
  if canvas.height != height { canvas.height = height }

  pen.reset_transform()
  pen.clear_rect(0, 0, width, height)
  shot = if van is some(position) { camera.frame(size, position) } else { camera.whole_hall(size) }
  pen.scale(shot.scale * density, shot.scale * density)
  pen.translate(-shot.corner.x, -shot.corner.y)
  pen.line_cap = :round
  pen.line_join = :round
}

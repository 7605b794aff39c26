// Draws the van from above. Its sides slope in to the roof, so that every panel shows.
import browser
import ../rules/bodywork { Bodywork }
import ../rules/coat { Stage }
import ../rules/panels { Panel }
import ../rules/van { Van, axle_offset }
import ../rules/vector { Pose, Vector, toward, xy }
import ./colors { stage_color }
import ./hall { shadow, shadow_shift }
import ./drawing { Pen, begin_outline, disc, line, polygon, scatter }

const own_frame = Pose { position: xy(0, 0), forward: xy(1, 0) }

pub fn draw_van(pen: Pen, van: Van, body: Bodywork) {
  polygon(pen, Panel.all.map(panel => van.pose().to_world(panel.corner()) + shadow_shift), shadow)

  pen.save()
  pen.translate(van.position.x, van.position.y)
  pen.rotate(van.heading)
  for side in [-1.0, 1.0] {
    draw_beam(pen, side)
    draw_wheel(pen, xy(axle_offset, side * 1.2), van.wheel_angle)
    draw_wheel(pen, xy(-axle_offset, side * 1.2), 0.0)
  }

  for panel in Panel.all { draw_panel(pen, panel, body.stage(panel)) }
  draw_roof(pen)
  draw_duck(pen, -van.spin * 0.2)
  pen.restore()
}

fn draw_beam(pen: Pen, side: F64) {
  beam = pen.create_linear_gradient(2.5, 0, 6, 0)
  beam.add_color_stop(0, "rgb(255 246 200 / 0.3)")
  beam.add_color_stop(1, "rgb(255 246 200 / 0)")
  begin_outline(pen, [xy(2, side * 0.85), xy(6, side * 2.2), xy(6, side * -0.1)])
  pen.fill_style = beam
  pen.fill()
}

fn draw_wheel(pen: Pen, center: Vector, angle: F64) {
  half = toward(angle) * 0.3
  line(pen, [center - half, center + half], 0.42, "#070d16")
}

// The point on the roof's edge that's above a point of the outline.
fn on_roof(point: Vector) -> Vector { xy(point.x * 0.78, point.y * 0.54) }

fn draw_panel(pen: Pen, panel: Panel, stage: Stage) {
  edge = panel.edge(own_frame)
  corners = [on_roof(edge.from), edge.from, edge.to, on_roof(edge.to)]
  polygon(pen, corners, stage_color(stage))
  line(pen, corners, 0.05, "#10243a")
  if stage == :clean { return }

  for blob in 0..3 {
    luck = scatter(Int(panel) * 3 + blob)
    center = edge.from + (edge.to - edge.from) * ((F64(blob) + luck) / 3.0)
    if stage == :muddy {
      disc(pen, center * 0.95, 0.06 + luck * 0.07, "#4f331b")
    } else {
      disc(pen, center, 0.1 + luck * 0.1, if stage == :soaped { "#ffc4e6" } else { "#ffffff" })
    }
  }
}

fn draw_roof(pen: Pen) {
  polygon(pen, Panel.all.map(panel => on_roof(panel.corner())), "#e3edf5")
  glass = [xy(1.2, -0.58), xy(1.75, -0.6), xy(2, -0.25), xy(2, 0.25), xy(1.75, 0.6), xy(1.2, 0.58)]
  polygon(pen, glass, "#16395a")
  line(pen, [xy(1.45, -0.35), xy(1.7, 0.05)], 0.09, "#7fb6de")
  for x in [-1.6, -0.9, -0.2, 0.5] { line(pen, [xy(x, -0.55), xy(x, 0.55)], 0.08, "#8ba3b8") }
}

// The mascot on the roof rack swings as the van spins.
fn draw_duck(pen: Pen, swing: F64) {
  pen.translate(-0.6, 0)
  pen.rotate(swing)
  polygon(pen, [xy(-0.85, 0), xy(-0.25, -0.4), xy(-0.25, 0.4)], "#f2ae00")
  disc(pen, xy(0, 0), 0.48, "#f2ae00")
  line(pen, [xy(0.5, 0), xy(0.72, 0)], 0.26, "#ff5c26")
  disc(pen, xy(0.28, 0), 0.31, "#ffdd45")
  for y in [-0.16, 0.16] { disc(pen, xy(0.42, y), 0.05, "#10243a") }
}

// Draws the nozzles, their spray and the brushes. `time` is in seconds.
import browser
import math { tau }
import ../rules/contact { Brush, shaft_radius }
import ../rules/fans { Fan }
import ../rules/spray { Liquid, Nozzle }
import ../rules/vector { toward }
import ./colors { liquid_color }
import ./hall { shadow, shadow_shift }
import ./drawing { Pen, add_circle, begin_outline, disc, label, line, scatter }

const ink = "#10243a"

// Each machine is marked with its place in the order.
table badge(liquid: Liquid) -> Str {
  :soap  => "1"
  :water => "3"
  :mud   => "!"
}

table caption(liquid: Liquid) -> Str {
  :soap  => "SOAP"
  :water => "RINSE"
  :mud   => "MUD"
}

pub fn draw_nozzle(pen: Pen, nozzle: Nozzle) {
  (post, spout) = (nozzle.post(), nozzle.spout())
  center = post.spine.from
  disc(pen, center + shadow_shift, post.radius, shadow)
  line(pen, [spout.spine.from, spout.spine.to], spout.radius * 2.0, "#eef7fc")
  disc(pen, center, post.radius, liquid_color(nozzle.liquid))
  label(pen, badge(nozzle.liquid), center, 0.85, ink)
}

// The mist ends where the jets do, so whatever stops them casts a dry shadow.
pub fn draw_spray(pen: Pen, nozzle: Nozzle, fan: Fan, time: F64) {
  if fan.is_buried() { return }
  source = nozzle.position

  // A caption beyond a wall that stops every jet would say that the spray gets there.
  halfway = nozzle.reach * 0.52
  if fan.jets.any(jet => jet.length >= halfway or jet.panel is not none) {
    middle = source + toward(nozzle.aim.to_radians()) * halfway
    label(pen, caption(fan.liquid), middle, 0.9, "rgb(255 255 255 / 0.6)")
  }

  mist = pen.create_radial_gradient(source.x, source.y, 0, source.x, source.y, nozzle.reach)
  mist.add_color_stop(0, liquid_color(fan.liquid, 0.7))
  mist.add_color_stop(1, liquid_color(fan.liquid, 0.14))
  begin_outline(pen, [source] + fan.jets.map(jet => jet.end()))
  pen.fill_style = mist
  pen.fill()
  draw_drops(pen, nozzle, fan, time)
}

fn draw_drops(pen: Pen, nozzle: Nozzle, fan: Fan, time: F64) {
  pen.begin_path()
  for index, jet in fan.jets {
    for drop in 0..5 {
      luck = scatter(index * 5 + drop)
      distance = (time * (0.9 + luck * 0.6) + luck * 9.0).floor_mod(1.0) * nozzle.reach
      if distance > jet.length { continue }
      head = jet.ray.point_at(distance)
      if fan.liquid == :water {
        tail = jet.ray.point_at(distance * 0.9)
        pen.move_to(tail.x, tail.y)
        pen.line_to(head.x, head.y)
      } else {
        add_circle(pen, head, 0.03 + distance * luck * 0.025)
      }
    }
  }

  pen.line_width = 0.07
  pen.stroke_style = liquid_color(fan.liquid, 0.9)
  pen.stroke()
}

pub fn draw_brush(pen: Pen, brush: Brush, time: F64) {
  disc(pen, brush.center + shadow_shift, brush.radius, shadow)
  disc(pen, brush.center, brush.radius * 0.9, "#c96a12")
  turned = time * 3.2 * brush.turning.sign
  draw_bristles(pen, brush, turned, 0.96, "#ffab24")
  draw_bristles(pen, brush, turned + 0.14, 0.86, "#ffd84d")
  draw_bristles(pen, brush, turned, 0.5, "#fff0b3")
  disc(pen, brush.center, shaft_radius + 0.15, ink)
  label(pen, "2", brush.center, 0.85, "#ffd84d")
}

fn draw_bristles(pen: Pen, brush: Brush, turned: F64, length: F64, color: Str) {
  count = 22
  pen.begin_path()
  for bristle in 0..count {
    angle = turned + tau * F64(bristle) / F64(count)
    bend = brush.center + toward(angle) * brush.radius * length * 0.7
    tip = brush.center + toward(angle - 0.45 * brush.turning.sign) * brush.radius * length
    pen.move_to(brush.center.x, brush.center.y)
    pen.quadratic_curve_to(bend.x, bend.y, tip.x, tip.y)
  }

  pen.line_width = 0.16 * length
  pen.stroke_style = color
  pen.stroke()
}

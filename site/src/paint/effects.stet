// Tire marks and flying suds. They follow the run, and have no effect on it.
import browser
import math { tau }
import ../rules/run { Run }
import ../rules/van { axle_offset, tick_seconds }
import ../rules/vector { Vector, toward, xy }
import ./colors { liquid_color, stage_color }
import ./drawing { Pen, disc, scatter }

const ticks_a_mark = 4
const most_marks = 500
const speck_ticks = 45

data Speck { position: Vector, velocity: Vector, size: F64, color: Text, age: Int = 0 }

pub type Effects {
  marks: Deque<(Vector, Vector)> = Deque(),
  specks: List<Speck> = [],
  thrown: Int = 0,
}

pub fn Effects.new() -> Effects { Effects {} }

// Call this after each tick of the run.
pub fn Effects.follow(edit self, run: Run) {
  for edit speck in @specks {
    speck.position += speck.velocity * tick_seconds
    speck.velocity = speck.velocity * 0.96
    speck.age += 1
  }

  @specks.retain(speck => speck.age < speck_ticks)
  for panel in run.changed {
    @throw(9, panel.edge(run.van.pose()).middle(), 0.2, stage_color(run.body.stage(panel)))
  }

  // Until the clock starts, spray that's on the van does nothing.
  if run.ticks > 0 and run.ticks % ticks_a_mark == 0 {
    @splash(run)
    if run.van.slip() > 1.5 { @mark_floor(run) }
  }
}

fn Effects.splash(edit self, run: Run) {
  for point in run.rubs { @throw(2, point, 0.13, "white") }
  for fan in run.fans {
    for jet in fan.jets {
      if jet.panel is not none { @throw(1, jet.end(), 0.09, liquid_color(fan.liquid)) }
    }
  }
}

fn Effects.throw(edit self, count: Int, position: Vector, size: F64, color: Str) {
  for _ in 0..count {
    @thrown += 1
    velocity = toward(scatter(@thrown) * tau) * (2.0 + scatter(-@thrown) * size * 40.0)
    @specks.push(Speck { position, velocity, size, color })
  }
}

fn Effects.mark_floor(edit self, run: Run) {
  for side in [-1.1, 1.1] {
    tire = run.van.pose().to_world(xy(-axle_offset, side))
    @marks.push_back((tire - run.van.velocity_at(tire) * tick_seconds * F64(ticks_a_mark), tire))
    if @marks.size > most_marks { _ = @marks.pop_front() }
  }
}

pub fn Effects.draw_marks(self, pen: Pen) {
  pen.begin_path()
  for (from, to) in @marks {
    pen.move_to(from.x, from.y)
    pen.line_to(to.x, to.y)
  }

  pen.line_width = 0.26
  pen.stroke_style = "rgb(4 12 24 / 0.33)"
  pen.stroke()
}

pub fn Effects.draw_specks(self, pen: Pen) {
  for speck in @specks {
    disc(pen, speck.position, speck.size * (1.0 - F64(speck.age) / F64(speck_ticks)), speck.color)
  }
}

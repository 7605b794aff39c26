// The editor's view of the whole hall. The canvas shows the bay, and the marks lie over it.
import browser
import ../paint/scene
import ../rules/run { fans_at_start }
import ../rules/shapes { Segment, Solid }
import ../rules/sketch { Sketch, item_at_fault }
import ../rules/vector { xy }

// A path that goes round a solid, a little way off.
fn ring(solid: Solid, margin: F64) -> Text {
  Segment { from, to } = solid.spine
  radius = solid.radius + margin
  aside = (if from == to { xy(0, -1) } else { solid.spine.normal() }) * radius
  (a, b, c, d) = (from + aside, to + aside, to - aside, from - aside)
  arc = "A{radius} {radius} 0 0 1"
  "M{a.x} {a.y}L{b.x} {b.y}{arc} {c.x} {c.y}L{d.x} {d.y}{arc} {a.x} {a.y}Z"
}

pub view DrawingBoard(edit sketch: Sketch) {
  live layout = @sketch.plan.layout()
  live fans = fans_at_start(@layout)

  fn animate(canvas: HTMLCanvasElement) {
    pen = canvas.get_context("2d") else return
    loop {
      now = await Window.next_frame()
      scene.draw_still(pen, @layout, @fans, now / 1000.0)
    }
  }

  <div class="board" role="application" aria-label="The hall" tabindex="0" autofocus>
    <canvas on.mount={await animate(element)}></canvas>
    // This box is the camera's, so the marks are in meters too.
    <svg viewBox="-1 -1 57 26" aria-hidden="true">
      for index, fault in @sketch.plan.faults() key index {
        <path class="at-fault" d={ring(@sketch.outline(item_at_fault(fault)), 0.25)}/>
      }
      <path class="selected" d={ring(@sketch.outline(@sketch.selected), 0.55)}/>
    </svg>
  </div>
}

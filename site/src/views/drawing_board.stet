// The editor's view of the whole hall. The canvas shows the bay, and the marks lie over it.
import browser
import extra/gestures
import ../paint/camera { extent, top_left }
import ../paint/scene
import ../rules/drag { Drag, grab, handles, item_at }
import ../rules/fans { fans_at_start }
import ../rules/shapes { Segment, Solid }
import ../rules/sketch { Sketch, item_at_fault }
import ../rules/vector { Vector, xy }

// Where a pointer is on the floor, and how far it may miss by, both in meters.
fn on_floor(event: PointerEvent) -> (Vector, F64) {
  shot = camera.whole_hall(xy(event.width, event.height))
  slack_pixels = if event.touch { 22.0 } else { 12.0 }
  (shot.corner + xy(event.x, event.y) / shot.scale, slack_pixels / shot.scale)
}

// A path that goes round a solid, a little way off.
fn ring(solid: Solid, margin: F64) -> Text {
  Segment { from, to } = solid.spine
  radius = solid.radius + margin
  aside = (if from == to { xy(0, -1) } else { solid.spine.normal() }) * radius
  (a, b, c, d) = (from + aside, to + aside, to - aside, from - aside)
  arc = "A{radius} {radius} 0 0 1"
  "M{a.x} {a.y}L{b.x} {b.y}{arc} {c.x} {c.y}L{d.x} {d.y}{arc} {a.x} {a.y}Z"
}

pub view DrawingBoard(edit sketch: Sketch) {
  live layout = @sketch.plan.layout()
  live fans = fans_at_start(@layout)
  var pointers = gestures.Pointers.new()
  var drag: Drag? = none

  fn press(event: PointerEvent) {
    if event.button != 0 { return }
    @pointers.press(event)
    (point, slack) = on_floor(event)
    @drag = if @pointers.count() == 1 { grab(edit @sketch, point, slack) } else { none }
  }

  // A finger that wobbles in a tap moves nothing.
  fn follow(event: PointerEvent) {
    if @pointers.move(event) is not none and @drag is some(drag) {
      @sketch = drag.sketch_at(on_floor(event).0)
    }
  }

  // A tap on a handle goes through to any piece that's under it.
  fn lift(event: PointerEvent) {
    @drag = none
    (point, slack) = on_floor(event)
    if @pointers.lift(event) and item_at(@sketch, point, slack) is some(item) {
      @sketch.select(item)
    }
  }

  fn animate(canvas: HTMLCanvasElement) {
    pen = canvas.get_context("2d") else return
    loop {
      now = await Window.next_frame()
      scene.draw_still(pen, @layout, @fans, now / 1000.0)
    }
  }

  <div
    class="board"
    style.--hall-shape="{extent.x} / {extent.y}"
    role="application"
    aria-label="The hall"
    tabindex="0"
    autofocus
    on.pointerdown={press(event)}
    on.pointermove={follow(event)}
    on.pointerup={lift(event)}
    on.pointercancel={
      @pointers.cancel(event)
      @drag = none
    }
  >
    <canvas on.mount={await animate(element)}></canvas>
    // This box is the camera's, so the marks are in meters too.
    <svg viewBox="{top_left.x} {top_left.y} {extent.x} {extent.y}" aria-hidden="true">
      for index, fault in @sketch.plan.faults() key index {
        <path class="at-fault" d={ring(@sketch.outline(item_at_fault(fault)), 0.25)}/>
      }
      <path class="selected" d={ring(@sketch.outline(@sketch.selected), 0.55)}/>
      for (hold, point) in handles(@sketch) key hold {
        <circle class="handle" cx={point.x} cy={point.y} r="0.45"/>
      }
    </svg>
  </div>
}

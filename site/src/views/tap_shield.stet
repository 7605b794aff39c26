// Stet drops the second half of a double tap on a button, but not on a slider or the editor's hall.
// So this covers the spot that was pressed, for half a second.
import ../rules/vector { Vector, xy }

var covered: Vector? = none

pub action raise(click: PointerEvent) {
  restart if running

  // A button that's pressed by a key counts no clicks.
  @covered = if click.click_count > 0 { xy(click.client_x, click.client_y) } else { none }
  await sleep(500ms)
  @covered = none
}

// A press that begins here moves no focus, and isn't a tap on what's below if it outlasts the
// shield.
pub view TapShield() {
  if @covered is some(spot) {
    <div
      class="tap-shield"
      style.left="{spot.x}px"
      style.top="{spot.y}px"
      on.mousedown.prevent={}
      on.touchstart.prevent={}
    ></div>
  }
}

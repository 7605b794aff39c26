// Buttons to drive by, which the styles show only on a touch screen.
import ../input { Control }

pub view TouchPad() {
  <div class="touch-pad" on.contextmenu.prevent={}>
    <PadButton control={:left} name="Steer left" face="←"/>
    <PadButton control={:right} name="Steer right" face="→"/>
    <PadButton control={:brake} name="Brake or reverse" face="↓"/>
    <PadButton control={:throttle} name="Throttle" face="↑"/>
    <PadButton control={:drift} name="Drift" face="Drift"/>
  </div>
}

view PadButton(control: Control, name: Str, face: Str) {
  // The empty handler captures the finger, so that it's heard lifting even if it has slid off.
  <button
    class="plain pad-{control.name}"
    class.held={input.is_held(control)}
    aria-label={name}
    tabindex="-1"
    on.pointerdown={input.hold("finger {event.id}", control)}
    on.pointermove={}
    on.pointerup={input.release("finger {event.id}")}
    on.pointercancel={input.release("finger {event.id}")}
  >
    {face}
  </button>
}

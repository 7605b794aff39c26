// Which controls the player is holding, and which keys they've just pressed.
import ./rules/van { Axis, Controls }

// `drift` is the throttle and the handbrake at once, since a thumb can hold only one button.
pub type Control = throttle | brake | left | right | handbrake | drift

// Keys go by where they are, so W, A, S and D keep their shape on any layout.
pub table control_of(code: Str) -> Control? {
  "ArrowUp" or "KeyW"    => :throttle
  "ArrowDown" or "KeyS"  => :brake
  "ArrowLeft" or "KeyA"  => :left
  "ArrowRight" or "KeyD" => :right
  "Space"                => :handbrake
  else                   => none
}

pub fn is_for_browser(event: KeyEvent) -> Bool { event.ctrl or event.meta or event.alt }

// Escape isn't `pause`, since a dialog hears it by itself.
pub type Command = restart | pause | mute | escape

table command_named(name: Str) -> Command? {
  "r" or "R" => :restart
  "p" or "P" => :pause
  "m" or "M" => :mute
  "Escape"   => :escape
  else       => none
}

// `code` is the key's place, and `key` is what it types.
pub fn command_of(code: Str, key: Str) -> Command? {
  // On no layout does a key that drives also restart, pause or mute.
  claim if code is "KeyW" | "KeyA" | "KeyS" | "KeyD" { result is none }
  claim if code is "ArrowUp" | "ArrowLeft" | "ArrowDown" | "ArrowRight" | "Space" { result is none }

  if control_of(code) is not none { return none }

  // A letter's code is "Key" and then what that place types on a US keyboard.
  command_named(if key.is_ascii() { key } else { try code.strip_prefix("Key") })
}

// What a key asks for, unless it's only repeating or is part of a browser's shortcut. Every keydown
// handler asks this, since a key can be held from one screen to the next.
pub fn fresh_press(event: KeyEvent) -> Command? {
  if is_for_browser(event) { return none }
  if not event.repeat { return command_of(event.code, event.key) }

  // The browser would take these to press the focused button, or to close a dialog.
  if event.key is "Enter" | " " | "Escape" { event.prevent_default() }
  none
}

// The keys that have been pressed in the editor since `release_all`.
var pressed_afresh = Set<Text>()

// Whether a key is only repeating because it's held from before, as from a trial. If so, the
// browser doesn't type it or step a field with it either.
pub fn swallow_if_left_over(event: KeyEvent) -> Bool {
  if not event.repeat { @pressed_afresh.add(event.code) }
  if @pressed_afresh.has(event.code) { return false }
  event.prevent_default()
  true
}

// Two keys can hold the same control, so each is tracked by itself.
var held = Map<Text, Control>()

pub live controls = Controls {
  pedal: axis(is_held(:brake), is_held(:throttle) or is_held(:drift)),
  steering: axis(is_held(:left), is_held(:right)),
  handbrake: is_held(:handbrake) or is_held(:drift),
}

pub fn is_held(control: Control) -> Bool { @held.any((_, other) => other == control) }

fn axis(negative: Bool, positive: Bool) -> Axis {
  if negative == positive { 0 } else if positive { 1 } else { -1 }
}

pub fn hold(holder: Str, control: Control) { @held[holder] = control }
pub fn release(holder: Str) { _ = @held.swap_remove(holder) }

pub fn release_all() {
  @held.clear()
  @pressed_afresh.clear()
}

// Which controls the player is holding, by key or by finger.
import ./rules/van { Axis, Controls }

// `drift` is the throttle and the handbrake at once, since a thumb can hold only one button.
pub type Control = throttle | brake | left | right | handbrake | drift

// Two keys can hold the same control, so each is tracked by itself.
var held = Map<Text, Control>()

pub live controls = Controls {
  pedal: axis(is_held(:brake), is_held(:throttle) or is_held(:drift)),
  steering: axis(is_held(:left), is_held(:right)),
  handbrake: is_held(:handbrake) or is_held(:drift),
}

pub fn is_held(control: Control) -> Bool { @held.any((_, other) => other == control) }

fn axis(negative: Bool, positive: Bool) -> Axis {
  if negative == positive { 0 } else if positive { 1 } else { -1 }
}

pub fn hold(holder: Str, control: Control) { @held[holder] = control }
pub fn release(holder: Str) { _ = @held.swap_remove(holder) }

pub fn release_all() { @held.clear() }

import math { tau }
import ./vector { xy }

const parked = Van { position: xy(0, 0) }
const cruising = Van { position: xy(0, 0), velocity: xy(8, 0) }
const lathered = Grip { front: 0.3, rear: 0.3 }

fn after(take van: Van, ticks: Int, controls: Controls, grip: Grip = Grip {}) -> Van {
  for _ in 0..ticks { van.drive(controls, grip) }
  van
}

test "the van goes straight ahead, or more slowly straight back" {
  ahead = after(parked, 200, Controls { pedal: 1 }).position
  behind = after(parked, 200, Controls { pedal: -1 }).position
  expect ahead.y == 0.0 and behind.y == 0.0
  expect 3.0 < -behind.x < ahead.x
}

test "left alone, it rolls to a stop" {
  expect after(cruising, 400, Controls {}).velocity == xy(0, 0)
}

test "it turns the way that it's steered, but only if it's moving" {
  expect after(cruising, 50, Controls { steering: 1 }).position.y > 0.5
  expect after(cruising, 50, Controls { steering: -1 }).position.y < -0.5
  expect after(parked, 50, Controls { steering: 1, handbrake: each(false, true) }).heading == 0.0
}

test "the handbrake swings the tail out" {
  gripping = after(cruising, 50, Controls { steering: 1 })
  sliding = after(cruising, 50, Controls { steering: 1, handbrake: true })
  expect sliding.slip() > 3.0 * gripping.slip() and sliding.heading > gripping.heading
}

test "the handbrake, the throttle and full lock spin it on the spot" {
  van = after(parked, 300, Controls { pedal: 1, steering: 1, handbrake: true })
  expect van.heading > tau and van.position.length() < 1.5
}

test "with less grip, it turns wider and stops later" {
  turn = Controls { steering: 1 }
  expect after(cruising, 80, turn, lathered).position.y < after(cruising, 80, turn).position.y * 0.6
  brake = Controls { pedal: -1 }
  expect after(cruising, 50, brake).velocity.x <= 0.0
  expect after(cruising, 50, brake, lathered).velocity.x > 3.0
}

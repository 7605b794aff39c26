// How the van drives. Its mass is one, so a force is also an acceleration.
import ./vector { Pose, Vector, toward }

// Time moves in fixed ticks, so that the van drives the same way on every screen.
pub const ticks_a_second = 100
pub const tick_seconds = 1.0 / F64(ticks_a_second)

pub const axle_offset = 1.6
const inertia = 2.9
const engine_force = 8.0
const reverse_force = 5.5
const brake_force = 14.0
const drag = 0.7
const steering_lock = 0.7
const tire_stiffness = 14.0
const tire_hold = 9.0
const pirouette_spin = 3.0

// Each of these is -1, 0 or 1. A positive pedal is forward, and positive steering is to the right.
pub type Axis = Int where -1 <= it <= 1
pub data Controls { pedal: Axis = 0, steering: Axis = 0, handbrake: Bool = false }

// How much of a dry floor's grip each axle has, from 0 to 1.
pub data Grip { front: F64 = 1.0, rear: F64 = 1.0 }

pub data Van {
  position: Vector,
  heading: F64 = 0.0,
  velocity: Vector = Vector {},
  spin: F64 = 0.0,
  wheel_angle: F64 = 0.0,
}

pub fn Van.pose(self) -> Pose { Pose { position: @position, forward: toward(@heading) } }

pub fn Van.velocity_at(self, point: Vector) -> Vector {
  @velocity + (point - @position).quarter_turn() * @spin
}

// How fast the rear tires are sliding sideways.
pub fn Van.slip(self) -> F64 {
  (toward(@heading).cross(@velocity) - @spin * axle_offset).abs()
}

pub fn Van.push(edit self, point: Vector, impulse: Vector) {
  @velocity += impulse
  @spin += (point - @position).cross(impulse) / inertia
}

// How heavy the van feels to a push at a point. It feels lighter where the push can turn it.
pub fn Van.mass_at(self, point: Vector, direction: Vector) -> F64 {
  lever = (point - @position).cross(direction)
  1.0 / (1.0 + lever * lever / inertia)
}

// Moves the van on by one tick.
pub fn Van.drive(edit self, controls: Controls, grip: Grip) {
  lock = steering_lock / (1.0 + @velocity.length() / 25.0)
  @wheel_angle += (F64(controls.steering) * lock - @wheel_angle) * 10.0 * tick_seconds
  @use_pedal(controls, grip)

  if controls.handbrake {
    @hold_axle(axle_offset, @wheel_angle, grip.front * 0.3)
    @hold_axle(-axle_offset, 0.0, grip.rear * 0.15)
    @pirouette(controls)
  } else {
    @hold_axle(axle_offset, @wheel_angle, grip.front)
    @hold_axle(-axle_offset, 0.0, grip.rear)
  }

  @slow_down(if controls.handbrake { 4.5 * grip.rear } else { 0.9 * grip.rear })
  @position += @velocity * tick_seconds
  @heading += @spin * tick_seconds
}

// A pedal that's pressed against the van's motion is the brake.
fn Van.use_pedal(edit self, controls: Controls, grip: Grip) {
  direction = toward(@heading) * F64(controls.pedal)
  force = if controls.handbrake {
    engine_force / 2.0 * grip.rear
  } else if direction.dot(@velocity) < 0.0 {
    brake_force * grip.front
  } else {
    traction = (1.0 + grip.rear) / 2.0
    traction * if controls.pedal > 0 { engine_force } else { reverse_force }
  }

  @velocity += direction * force * tick_seconds
}

// Tires resist moving sideways, until the force is more than they can hold.
fn Van.hold_axle(edit self, offset: F64, angle: F64, grip: F64) {
  axle = @position + toward(@heading) * offset
  sideways = toward(@heading + angle).quarter_turn()
  limit = tire_hold * grip
  force = (-@velocity_at(axle).dot(sideways) * tire_stiffness).clamp(-limit, limit)
  @push(axle, sideways * force * tick_seconds)
}

// A handbrake turn is helped along, and the pedal keeps it going on the spot. That's kinder than a
// real van, but keys have no finesse.
fn Van.pirouette(edit self, controls: Controls) {
  effort = if controls.pedal != 0 { 1.0 } else { min(@velocity.length() / 4.0, 1.0) }
  @spin += (F64(controls.steering) * pirouette_spin * effort - @spin) * 6.0 * tick_seconds
}

fn Van.slow_down(edit self, friction: F64) {
  speed = @velocity.length()
  @velocity = @velocity.unit() * max(speed - (friction + speed * drag) * tick_seconds, 0.0)
  @spin -= @spin * 0.6 * tick_seconds
}

// The things that fly and bounce, which are the balls and the roll. Lengths are in the picture's
// units, and speeds in those units a second.
import ./contact { Thing }
import ./fixture { Fixture, Gap, Shape, springiness }
import ./tape { Throw }
import ./vector { Vector }

pub const ball_radius = 10.0
pub const roll_radius = 15.0

// Every ball leaves from here.
pub const hand = Vector(92, 268)

const gravity = 700.0
const speed_per_strength = 8.5
const rolling_drag = 0.35
const water_drag = 9.0
const knock_springiness = 0.8

// A slower landing doesn't bounce, so that a ball settles instead of rattling for ever.
const least_bouncing_speed = 110.0

// `turn` is how far it has rolled, in radians, and only the picture uses it.
pub data Body { thing: Thing, position: Vector, velocity: Vector = Vector {}, turn: F64 = 0.0 }

pub fn Body.thrown(number: Int, throw: Throw) -> Body {
  velocity = Vector.at_angle(F64(throw.angle)) * (F64(throw.strength) * speed_per_strength)
  Body { thing: :ball(number), position: hand, velocity }
}

pub fn Body.radius(self) -> F64 {
  if @thing == :roll { roll_radius } else { ball_radius }
}

fn Body.mass(self) -> F64 {
  if @thing == :roll { 0.8 } else { 1.0 }
}

pub fn Body.outline(self) -> Shape { :disc(@position, @radius()) }

// The distance is below zero if they overlap.
pub fn Body.gap_from(self, shape: Shape) -> Gap {
  gap = shape.gap_to(@position)
  Gap { ..gap, distance: gap.distance - @radius() }
}

pub fn Body.fly(edit self, seconds: F64) {
  @velocity.y += gravity * seconds
  @position += @velocity * seconds
  @turn += @velocity.x * seconds / @radius()
}

pub fn Body.drift_with(edit self, current: Vector, seconds: F64) {
  @velocity += (current - @velocity) * (water_drag * seconds)
}

// Moves the body out of a fixture that it has overlapped for `seconds`, and bounces it.
pub fn Body.bounce_off(edit self, fixture: Fixture, gap: Gap, seconds: F64) {
  @position -= gap.normal * gap.distance
  relative = @velocity - fixture.velocity
  closing = -relative.dot(gap.normal)
  if closing <= 0.0 { return }

  rebound = if closing < least_bouncing_speed { 0.0 } else { closing * springiness(fixture.prop) }
  sliding = (relative + gap.normal * closing) * (1.0 - rolling_drag * seconds)
  @velocity = fixture.velocity + sliding + gap.normal * rebound
}

// What becomes of this body when it overlaps another. `gap.normal` points toward this one.
pub fn Body.knocked_by(self, other: Body, gap: Gap) -> Body {
  share = other.mass() / (@mass() + other.mass())
  closing = max((other.velocity - @velocity).dot(gap.normal), 0.0)
  Body {
    ..self,
    position: @position - gap.normal * (gap.distance * share),
    velocity: @velocity + gap.normal * (closing * (1.0 + knock_springiness) * share),
  }
}

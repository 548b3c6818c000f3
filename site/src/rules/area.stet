// An upright rectangle in the picture, such as a label's or a ring's.
import ./courtyard { width }
import ./vector { Vector }

// `half` reaches from the center to a corner.
pub data Area { center: Vector, half: Vector }

pub fn Area.is_near(self, point: Vector, distance: F64) -> Bool {
  offset = point - @center
  offset.x.abs() < @half.x + distance and offset.y.abs() < @half.y + distance
}

// Moves it no more than it must to be between the side walls, and from the sky down to `floor`.
pub fn Area.kept_above(self, floor: F64) -> Area {
  x = @center.x.clamp(@half.x + 20, width - @half.x - 20)
  y = @center.y.clamp(@half.y + 4, floor - @half.y - 4)
  Area { ..self, center: Vector(x, y) }
}

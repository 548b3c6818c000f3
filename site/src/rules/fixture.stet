// The solid parts of a courtyard.
import ./contact { Prop }
import ./vector { Vector }

// A rod is a thick line with round ends.
pub type Shape =
  | block(top_left: Vector, bottom_right: Vector)
  | rod(from: Vector, to: Vector, radius: F64)
  | disc(center: Vector, radius: F64)

pub data Fixture { prop: Prop, shape: Shape, velocity: Vector = Vector {} }

// How far a point is from a shape's surface, and which way leads away from it. The distance is
// below zero inside the shape.
pub data Gap { distance: F64, normal: Vector }

pub fn Gap.reversed(self) -> Gap { Gap { ..self, normal: -@normal } }

pub fn Shape.gap_to(self, point: Vector) -> Gap {
  (nearest, thickness) = match self {
    :block(low, high) => {
      clamped = Vector(point.x.clamp(low.x, high.x), point.y.clamp(low.y, high.y))
      if clamped == point { return way_out(low, high, point) }
      (clamped, 0.0)
    }
    :rod(from, to, radius) => (nearest_on_line(from, to, point), radius)
    :disc(center, radius) => (center, radius)
  }

  offset = point - nearest
  Gap { distance: offset.length() - thickness, normal: offset.direction() }
}

// From inside a block, it's through the nearest side.
fn way_out(low: Vector, high: Vector, point: Vector) -> Gap {
  sides = [
    Gap { distance: low.y - point.y, normal: Vector(0, -1) },
    Gap { distance: point.y - high.y, normal: Vector(0, 1) },
    Gap { distance: low.x - point.x, normal: Vector(-1, 0) },
    Gap { distance: point.x - high.x, normal: Vector(1, 0) },
  ]
  sides.max_by(side => side.distance) else panic("a block has sides")
}

fn nearest_on_line(from: Vector, to: Vector, point: Vector) -> Vector {
  line = to - from
  from + line * ((point - from).dot(line) / line.dot(line)).clamp(0.0, 1.0)
}

// The share of its speed that a ball keeps when it hits a prop head on.
pub table springiness(prop: Prop) -> F64 {
  :awning      => 1.05
  :basket      => 0.0
  :basket_side => 0.15
  else         => 0.5
}

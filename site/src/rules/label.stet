// Where a label goes in the picture.
import ./area { Area }
import ./body { ball_radius }
import ./courtyard { ground }
import ./vector { Vector }

// The room that's left between a label and anything that it mustn't cover.
const margin = 6.0

// This is how far past the spot a label tries to leave the thing that's touched in view.
const depth_in_view = 24.0

// The ways that a label can lie from the ball. Of those that are as good, the first is taken.
const sides: List<Vector> = [
  Vector(0, -1),
  Vector(1, 0),
  Vector(-1, 0),
  Vector(0, 1),
  Vector(1, -1),
  Vector(-1, -1),
  Vector(1, 1),
  Vector(-1, 1),
]

// The place for the aim's label. `path` ends at the dashed ball, which would touch `spot`. Of the
// sides that leave those two clear, it takes the one that hides least of the path and its target.
pub fn beside_aim(half: Vector, path: [Vector], spot: Vector) -> Area {
  require not path.is_empty()

  ball = path[path.size - 1]
  target = spot + (spot - ball).direction() * depth_in_view
  reach = half + Vector(1, 1) * (max(ball_radius, (spot - ball).length()) + margin + 1)
  var clear = List<Area>()
  for side in sides {
    center = ball + Vector(side.x * reach.x, side.y * reach.y)
    area = Area { center, half }.kept_above(ground)
    if not area.is_near(ball, ball_radius + margin) and not area.is_near(spot, margin) {
      clear.push(area)
    }
  }

  best = clear.min_by(area => {
    (area.is_near(target, depth_in_view), path.count(dot => area.is_near(dot, margin)))
  })

  best else panic("there's room above or below any ball")
}

// The rings round a chosen line's thing and its cause.
import ../colors { followed }
import ../rules/area { Area }
import ../rules/body { ball_radius, hand, roll_radius }
import ../rules/causes { Line }
import ../rules/contact { Thing }
import ../rules/courtyard { Courtyard, ground }
import ../rules/machines { basket_depth, jet_reach }
import ../rules/vector { Vector }
import ../rules/world { World }
import ./bird
import ./brush { Brush, ink }

// The cause's ring is dashed, and wider, so that both show when they're in the same place.
pub fn paint(brush: Brush, yard: Courtyard, world: World, line: Line) {
  if area_of(line.cause, yard, world) is some(area) {
    ring(brush, area, 16).stroke(ink, 7)
    brush.stroke_dashed(followed, 4, dash: 7, space: 8)
  }

  if area_of(line.thing, yard, world) is some(area) {
    ring(brush, area, 9).stroke(ink, 7)
    brush.stroke(followed, 4)
  }
}

fn ring(brush: Brush, area: Area, margin: F64) -> Brush {
  half = area.half + Vector(margin, margin)
  corner = area.center - half
  brush.box(corner.x, corner.y, half.x * 2, half.y * 2, corner: min(half.x, half.y))
}

// Where a thing is painted, or none if the courtyard has no such thing.
fn area_of(thing: Thing, yard: Courtyard, world: World) -> Area? {
  // A body that's above the picture has a pointer at the top edge.
  if world.body(thing) is some(body) {
    return around(Vector(body.position.x, max(body.position.y, 10.0)), body.radius())
  }

  match thing {
    :ball(_) => around(hand, ball_radius)
    :roll => around(Vector(yard.pigeon_x, ground) + bird.meal, roll_radius)
    :prop(:basket) => around((try yard.basket).bottom - Vector(0, basket_depth / 2), 40)
    :prop(:bell) => around((try yard.bell).center, 34)
    :prop(:gate) => yard.gate.map(gate => column(gate.x, 18, gate.lintel()))
    :prop(:fountain) => yard.fountain.map(it => column(it.x, jet_reach + 12, it.top))
    :prop(:pigeon) =>
      around(Vector(yard.pigeon_x, ground - 26 - bird.altitude(world.pigeon, world.tick)), 30)
    :prop(_) => none
  }
}

fn around(center: Vector, radius: F64) -> Area { Area { center, half: Vector(radius, radius) } }

// It goes down into the cobbles, so that a ring's round end takes in the thing's foot.
fn column(x: F64, reach: F64, top: F64) -> Area {
  bottom = ground + reach * 0.7
  Area { center: Vector(x, (top + bottom) / 2), half: Vector(reach, (bottom - top) / 2) }
}

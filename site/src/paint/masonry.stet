// The solid things that never move. Each is painted from the shape that balls bounce off.
import ../rules/courtyard { ground }
import ../rules/fixture { Fixture }
import ../rules/vector { Vector }
import ./brush { Brush, cream, ink }

pub const stone = "#d8d2c4"
pub const wood = "#8a5a3c"

pub fn paint(brush: Brush, fixture: Fixture) {
  match (fixture.prop, fixture.shape) {
    (:pillar, :block(low, high)) => pillar(brush, low, high)
    (:balcony, :block(low, high)) => balcony(brush, low, high)
    (:wall | :arch, :block(low, high)) => bricks(brush, low, high, "#bd6549")
    (:house | :far_wall, :block(low, high)) => bricks(brush, low, high, "#a9775f")
    (:awning, :rod(from, to, radius)) => awning(brush, from, to, radius)
    else => {}
  }
}

fn pillar(brush: Brush, low: Vector, high: Vector) {
  size = high - low
  brush.box(low.x + 2, low.y, size.x - 4, size.y).solid(stone)
  for flute in 1..4 {
    x = low.x + size.x * F64(flute) / 4
    brush.line(Vector(x, low.y + 14), Vector(x, high.y - 14)).stroke("#b1a897", 2)
  }

  brush.box(low.x, low.y, size.x, 8, corner: 1).solid(stone)
  brush.box(low.x, high.y - 8, size.x, 8, corner: 1).solid(stone)
}

fn bricks(brush: Brush, low: Vector, high: Vector, color: Str) {
  mortar = "#3b2a2c44"
  top = max(low.y, -4.0)
  brush.box(low.x, top, high.x - low.x, high.y - top).solid(color)

  courses = ((high.y - top) / 13).to_int_clamped(1)
  course_height = (high.y - top) / F64(courses)
  for course in 0..courses {
    y = top + F64(course) * course_height
    joint = low.x + (high.x - low.x) * F64(1 + course % 2) / 3
    brush.line(Vector(low.x, y), Vector(high.x, y)).stroke(mortar, 1)
    brush.line(Vector(joint, y), Vector(joint, y + course_height)).stroke(mortar, 1)
  }
}

fn balcony(brush: Brush, low: Vector, high: Vector) {
  iron = "#6c5553"
  rail = low.y - 24
  for bar in 0..7 {
    x = high.x - 3 - F64(bar) * 10
    brush.line(Vector(x, rail), Vector(x, low.y)).stroke(iron, 1.4)
  }

  brush.line(Vector(low.x, rail), Vector(high.x - 2, rail)).stroke(iron, 2.4)
  brush.line(Vector(16, high.y + 34), Vector(high.x - 24, high.y)).stroke(iron, 3)
  brush.box(low.x, low.y, high.x - low.x, high.y - low.y, corner: 2).solid(stone)
}

fn awning(brush: Brush, from: Vector, to: Vector, radius: F64) {
  for end in [from, to] { brush.line(end, Vector(end.x, ground)).stroke("#b98d6c", 3) }

  stripes = 11
  stripe = (to - from) / F64(stripes)
  for index in 0..stripes {
    corner = from + stripe * F64(index)
    color = if index % 2 == 0 { "#2f9c8f" } else { cream }
    brush.box(corner.x, corner.y - radius, stripe.x, 20, corner: 6).solid(color)
  }

  brush.box(from.x - radius, from.y - radius, to.x - from.x + radius * 2, 7, corner: 4)
    .solid("#23786e")
}

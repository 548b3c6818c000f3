// The balls and the roll.
import ../colors { color_of }
import ../rules/body { Body, ball_radius, roll_radius }
import ../rules/courtyard { ground }
import ../rules/vector { Vector }
import ./brush { Brush, ink }

pub fn paint(brush: Brush, body: Body) {
  if body.position.y < -body.radius() { return pointer_to_sky(brush, body) }

  brush.placed(body.position, tilt: body.turn, () => {
    if body.thing is :ball(number) { ball(brush, number) } else { roll(brush) }
  })
}

pub fn shadow(brush: Brush, body: Body) {
  nearness = (1.0 - (ground - body.position.y) / 400).clamp(0.2, 1.0)
  brush.oval(body.position.x, ground + 4, body.radius() * 1.3 * nearness, 3 * nearness)
    .fill("#3b2a2c66")
}

// This and `roll` paint at the origin.
pub fn ball(brush: Brush, number: Int) {
  brush.circle(Vector {}, ball_radius).solid(color_of(:ball(number)))
  brush.write("{number}", Vector(0, 0.8), ink, size: 13)
}

pub fn roll(brush: Brush, share_left: F64 = 1.0) {
  radius = roll_radius * share_left
  brush.circle(Vector {}, radius).solid("#c4772f")
  brush.oval(0, -radius * 0.14, radius * 0.86, radius * 0.76).fill(color_of(:roll))
  for slash in [-0.45, 0.0, 0.45] {
    brush.line(Vector(slash + 0.12, -0.6) * radius, Vector(slash - 0.12, -0.2) * radius)
      .stroke("#fff1cf", 2.4)
  }
}

fn pointer_to_sky(brush: Brush, body: Body) {
  x = body.position.x
  brush.polygon([(x, 4), (x + 7, 15), (x - 7, 15)]).solid(color_of(body.thing))
}

const crate = Shape.block(Vector(0, 0), Vector(10, 10))
const pole = Shape.rod(Vector(0, 0), Vector(0, 10), 1.0)

expect crate.gap_to(Vector(5, -7)) == Gap { distance: 7.0, normal: Vector(0, -1) }
expect crate.gap_to(Vector(13, 14)) == Gap { distance: 5.0, normal: Vector(0.6, 0.8) }
expect pole.gap_to(Vector(-4, 5)) == Gap { distance: 3.0, normal: Vector(-1, 0) }
expect pole.gap_to(Vector(0, 16)) == Gap { distance: 5.0, normal: Vector(0, 1) }

test "a point at the very center of a disc still has a way out" {
  gap = Shape.disc(Vector(3, 3), 2.0).gap_to(Vector(3, 3))
  expect gap == Gap { distance: -2.0, normal: Vector(0, -1) }
}

fn is_in_crate(point: Vector) -> Bool { 0.0 <= point.x <= 10.0 and 0.0 <= point.y <= 10.0 }

// A bounce relies on this to put a body back outside, however deep it has been pushed.
test "from any point, inside a block or not, the gap leads just to its surface" {
  for x in -5..=15 {
    for y in -5..=15 {
      point = Vector(F64(x), F64(y))
      gap = crate.gap_to(point)
      expect gap.distance >= -5.0
      expect not is_in_crate(point - gap.normal * (gap.distance - 0.01))
      expect is_in_crate(point - gap.normal * (gap.distance + 0.01))
    }
  }
}

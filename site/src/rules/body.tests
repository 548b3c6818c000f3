const floor = Fixture { prop: :cobbles, shape: :block(Vector(0, 100), Vector(500, 200)) }

fn after_landing(speed: F64) -> Body {
  var ball = Body { thing: :ball(1), position: Vector(50, 92), velocity: Vector(0, speed) }
  ball.bounce_off(floor, ball.gap_from(floor.shape), 0.01)
  ball
}

expect after_landing(300.0).position == Vector(50, 90)
expect after_landing(300.0).velocity == Vector(0, -150)
expect after_landing(60.0).velocity == Vector(0, 0)

test "a throw at 30 degrees and 40% leaves at 340 units a second, half of that upward" {
  ball = Body.thrown(1, Throw { tick: 0, angle: 30, strength: 40 })
  expect ball.velocity.y.is_near(-170.0, 0.01) and ball.velocity.x.is_near(294.45, 0.01)
}

test "a ball that hits the roll head on passes on its momentum" {
  ball = Body { thing: :ball(1), position: Vector(0, 0), velocity: Vector(100, 0) }
  roll = Body { thing: :roll, position: Vector(24, 0) }
  expect ball.knocked_by(roll, ball.gap_from(roll.outline())).velocity.x.is_near(20.0, 0.001)
  expect roll.knocked_by(ball, roll.gap_from(ball.outline())).velocity.x.is_near(100.0, 0.001)
}

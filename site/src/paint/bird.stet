// The pigeon, which faces left, toward the roll.
import math { pi }
import ../rules/courtyard { ground }
import ../rules/pigeon { Pigeon, flutter_ticks }
import ../rules/vector { Vector }
import ./bodies
import ./brush { Brush, cream, ink }

const feathers = "#9aa5bd"
const dark_feathers = "#5d6784"

// Where the roll lies while it's being eaten, measured from the pigeon's feet.
pub const meal = Vector(-38, -11)

pub fn paint(brush: Brush, x: F64, pigeon: Pigeon, tick: Int) {
  brush.placed(Vector(x, ground), () => {
    brush.oval(2, 4, 22, 3).fill("#3b2a2c66")
    match pigeon {
      :hungry => longing(brush, F64(tick))
      :startled(since) => fluttering(brush, F64(tick - since), altitude(pigeon, tick))
      :fed(since) => feasting(brush, F64(tick - since))
    }
  })
}

fn longing(brush: Brush, ticks: F64) {
  bob = (ticks * pi / 30).sin()
  figure(brush, head: Vector(-13 + bob * 2.5, -41))
  brush.oval(-12, -58, 2.5, 2.5).fill(cream)
  brush.oval(-7, -66, 4, 4).fill(cream)
  brush.placed(Vector(4, -86 + bob), () => {
    brush.oval(0, 0, 20, 15).fill(cream)
    brush.placed(Vector(-4, 0), opacity: 0.75, () => bodies.roll(brush, share_left: 0.55))
    brush.write("?", Vector(11, 1), dark_feathers, size: 13)
  })
}

pub fn altitude(pigeon: Pigeon, tick: Int) -> F64 {
  :startled(since) = pigeon else return 0.0
  85 * max((pi * F64(tick - since) / F64(flutter_ticks)).sin(), 0.0).sqrt()
}

fn fluttering(brush: Brush, ticks: F64, rise: F64) {
  brush.placed(Vector(0, -rise), tilt: 0.25, () => {
    figure(brush, head: Vector(-15, -42), wing_tilt: -0.6 + (ticks * 0.9).sin() * 0.9)
    brush.write("!", Vector(-18, -64), ink, size: 20)
  })
}

fn feasting(brush: Brush, ticks: F64) {
  brush.placed(meal, () => bodies.roll(brush, share_left: max(0.9 - ticks / 900, 0.7)))
  peck = (ticks / 7).sin().abs()
  figure(brush, head: Vector(-15 - peck * 8, -39 + peck * 15))
  for index in 0..3 {
    age = ticks - F64(index) * 25
    if age < 0.0 { continue }
    progress = age.floor_mod(75.0) / 75
    spot = Vector(F64(index - 1) * 18 + (age / 8).sin() * 4, -56 - progress * 70)
    brush.placed(spot, opacity: 1 - progress * progress, () => heart(brush))
  }
}

fn heart(brush: Brush) {
  for side in [-1.0, 1.0] {
    brush.oval(side * 3.2, 0, 5, 8.5, tilt: side * 0.7).fill("#ee4d6b")
  }
}

fn figure(brush: Brush, head: Vector, wing_tilt: F64 = 0.2) {
  for x in [-3.0, 5.0] {
    brush.path([Vector(x, -11), Vector(x, -1), Vector(x - 6, -1)]).stroke("#d9534f", 2.2)
  }

  brush.polygon([(12, -27), (37, -19), (35, -12), (12, -12)]).solid(dark_feathers)

  // The outlines go down first, so that the body, the neck and the head become one shape.
  chest = Vector(-9, -25)
  for (color, margin) in [(ink, 1.7), (feathers, 0.0)] {
    brush.oval(0, -21, 19 + margin, 13 + margin, tilt: 0.15).fill(color)
    brush.line(chest, head).stroke(color, 15 + margin * 2)
  }

  brush.circle(chest + (head - chest) * 0.2, 7.4).fill("#9a74b5")
  brush.circle(chest + (head - chest) * 0.5, 7.4).fill("#4aa591")
  brush.circle(head, 7.4).fill(feathers)
  brush.placed(head, () => face(brush))
  brush.placed(Vector(-4, -24), tilt: wing_tilt, () => wing(brush))
}

fn face(brush: Brush) {
  brush.polygon([(-7, -2), (-15, 2.5), (-7, 3)]).fill(ink)
  brush.oval(-7.5, -1.4, 2.2, 1.4).fill(cream)
  brush.oval(-2, -1.5, 2.9, 2.9).fill("#ffa53c")
  brush.oval(-2.3, -1.5, 1.5, 1.5).fill(ink)
}

fn wing(brush: Brush) {
  brush.oval(12, 0, 15, 7.5).solid("#bcc4d6")
  for x in [14.0, 19.0] {
    brush.line(Vector(x + 1, -4), Vector(x - 1, 4)).stroke(dark_feathers, 2.2)
  }
}

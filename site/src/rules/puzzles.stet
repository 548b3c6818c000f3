// The six courtyards, in the order that they're meant to be played.
import ./body { roll_radius }
import ./courtyard { Courtyard, ground }
import ./fixture { Fixture }
import ./machines { Basket, Bell, Fountain, Gate, Hoist }
import ./tape { Throw }
import ./vector { Vector }

pub table Puzzle | title: Str {
  pillar         | "Pillar"
  gate           | "Gate"
  bell           | "Bell"
  wall           | "Wall"
  fountain       | "Fountain"
  hoist          | "Hoist"
}

pub table goal(puzzle: Puzzle) -> Str {
  :pillar   => "Knock the roll to the pigeon. A stray ball will scare it into the air."
  :gate     => "A ball in the basket holds the gate open. Land one there, then go for the roll."
  :bell     => "The bell opens the gate for just two seconds, so choose your moments."
  :wall     => "Hold the gate open, and knock the roll over the wall. The awning is springy."
  :fountain => "The bell runs the fountain for two seconds. Have the roll there when it does."
  :hoist    => "Knock the roll off the hoist, up the fountain, over the wall and through the gate."
}

pub fn Puzzle.courtyard(self) -> Courtyard {
  match self {
    :pillar => Courtyard { roll: roll_on(480, 380), pigeon_x: 820, furniture: [pillar(480, 380)] }
    :gate => Courtyard {
      roll: roll_on(470, 400),
      pigeon_x: 850,
      furniture: [pillar(470, 400)],
      basket: basket_at(290),
      gate: Gate { x: 690, trigger: :basket },
    }
    :bell => Courtyard {
      roll: roll_on(330, 410),
      pigeon_x: 870,
      furniture: [pillar(330, 410)],
      bell: Bell { center: Vector(480, 150) },
      gate: Gate { x: 730, trigger: :bell },
    }
    :wall => Courtyard {
      roll: roll_on(360, 290),
      pigeon_x: 890,
      furniture: [pillar(360, 290), awning(Vector(420, 410), Vector(600, 410)), wall(630, 350)],
      basket: basket_at(220),
      gate: Gate { x: 810, opening: 170, trigger: :basket },
    }
    :fountain => Courtyard {
      roll: roll_on(340, 420),
      pigeon_x: 860,
      furniture: [pillar(340, 420), wall(680, 220)],
      bell: Bell { center: Vector(300, 130) },
      fountain: Fountain { x: 590, top: 300, trigger: :bell },
    }
    :hoist => Courtyard {
      roll: roll_on(380, 110),
      pigeon_x: 895,
      furniture: [wall(640, 280)],
      basket: basket_at(200),
      bell: Bell { center: Vector(240, 130) },
      gate: Gate { x: 820, opening: 150, trigger: :basket },
      fountain: Fountain { x: 560, top: 340, trigger: :bell },
      hoist: Hoist { x: 380, top: 110, bottom: 430 },
    }
  }
}

// One way to feed the pigeon, which sets the par. Some courtyards also fall to a single trick shot.
pub fn Puzzle.solution(self) -> List<Throw> {
  match self {
    :pillar => [Throw(30, 12, 65)]
    :gate => [Throw(30, 45, 31), Throw(150, 12, 62)]
    :bell => [Throw(30, 24, 37), Throw(90, 36, 85)]
    :wall => [Throw(30, 45, 22), Throw(150, 12, 78)]
    :fountain => [Throw(30, 24, 37), Throw(60, 48, 78)]
    :hoist => [Throw(30, 45, 19), Throw(180, 24, 43), Throw(200, 54, 66)]
  }
}

pub fn Puzzle.par(self) -> Int { @solution().size }

fn roll_on(x: F64, top: F64) -> Vector { Vector(x, top - roll_radius) }
fn basket_at(x: F64) -> Basket { Basket { bottom: Vector(x, ground - 8) } }

fn awning(from: Vector, to: Vector) -> Fixture {
  Fixture { prop: :awning, shape: :rod(from, to, 4.0) }
}

fn pillar(x: F64, top: F64) -> Fixture {
  Fixture { prop: :pillar, shape: :block(Vector(x - 17, top), Vector(x + 17, ground)) }
}

fn wall(x: F64, top: F64) -> Fixture {
  Fixture { prop: :wall, shape: :block(Vector(x - 18, top), Vector(x + 18, ground)) }
}

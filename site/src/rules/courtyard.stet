// What stands where in a courtyard, as seen from the side.
import ./fixture { Fixture, Shape }
import ./machines { Basket, Bell, Fountain, Gate, Hoist }
import ./vector { Vector }

pub const width = 960.0
pub const height = 540.0
pub const ground = 480.0

// `roll` is where the roll rests when each loop begins.
pub data Courtyard {
  roll: Vector,
  pigeon_x: F64,
  furniture: List<Fixture> = [],
  basket: Basket? = none,
  bell: Bell? = none,
  gate: Gate? = none,
  fountain: Fountain? = none,
  hoist: Hoist? = none,
}

pub const balcony = Fixture { prop: :balcony, shape: :block(Vector(0, 322), Vector(80, 334)) }

// The walls go up further than any ball can. The cobbles come last, so that they have the last word
// on a ball that's being squeezed.
const surroundings: List<Fixture> = [
  balcony,
  Fixture { prop: :house, shape: :block(Vector(-500, -100_000), Vector(16, height)) },
  Fixture { prop: :far_wall, shape: :block(Vector(width - 16, -100_000), Vector(1500, height)) },
  Fixture { prop: :cobbles, shape: :block(Vector(-500, ground), Vector(1500, 1000)) },
]

// All that's solid at this tick, with the gate lifted this far.
pub fn Courtyard.fixtures(self, tick: F64, gate_lift: Int) -> List<Fixture> {
  var found = List<Fixture>()
  if @gate is some(gate) { found.append(gate.fixtures(gate_lift)) }
  if @basket is some(basket) { found.append(basket.fixtures()) }
  if @bell is some(bell) { found.push(bell.fixture()) }
  if @hoist is some(hoist) { found.push(hoist.fixture(tick)) }
  found + @furniture + surroundings
}

pub fn Courtyard.pigeon_outline(self) -> Shape { :disc(Vector(@pigeon_x, ground - 22), 24.0) }

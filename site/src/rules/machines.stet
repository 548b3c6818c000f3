// The parts of a courtyard that move, and the triggers that work them.
import math { tau }
import ./contact { Thing }
import ./courtyard { ground }
import ./fixture { Fixture, Shape }
import ./tape { loop_ticks, ticks_per_second }
import ./vector { Vector }

// A basket is on while anything lies in it, and a bell for a while after it's rung.
pub type Trigger = basket | bell

pub fn Trigger.thing(self) -> Thing {
  :prop(if self == :basket { :basket } else { :bell })
}

pub const bell_ticks = 2 * ticks_per_second

// `bottom` is the middle of the basket's floor.
pub data Basket { bottom: Vector }

pub const basket_depth = 40.0

// These are measured from the middle.
pub const basket_floor_reach = 24.0
pub const basket_rim_reach = 38.0

pub fn Basket.fixtures(self) -> List<Fixture> {
  along_floor = Vector(basket_floor_reach, 0)
  floor = Fixture { prop: :basket, shape: :rod(@bottom - along_floor, @bottom + along_floor, 3.0) }
  [@side(-1.0), @side(1.0), floor]
}

fn Basket.side(self, sign: F64) -> Fixture {
  foot = @bottom + Vector(basket_floor_reach * sign, 0)
  rim = @bottom + Vector(basket_rim_reach * sign, -basket_depth)
  Fixture { prop: :basket_side, shape: :rod(foot, rim, 3.0) }
}

pub data Bell { center: Vector }

pub fn Bell.fixture(self) -> Fixture { Fixture { prop: :bell, shape: :disc(@center, 22.0) } }

// A gate slides up into its arch, which is too tall to throw over.
pub data Gate { x: F64, opening: F64 = 120.0, trigger: Trigger }

// A gate takes this long to open or to close.
pub const gate_ticks = 20

// `lift` goes from 0 when it's shut to `gate_ticks` when it's open.
pub fn Gate.foot(self, lift: Int) -> F64 { ground - @opening * F64(lift) / F64(gate_ticks) }

pub fn Gate.lintel(self) -> F64 { ground - @opening }

pub fn Gate.fixtures(self, lift: Int) -> List<Fixture> {
  radius = 6.0
  bars = Shape.rod(Vector(@x, @lintel() - 40), Vector(@x, @foot(lift) - radius), radius)
  arch = Shape.block(Vector(@x - 18, -100_000), Vector(@x + 18, @lintel()))
  [Fixture { prop: :gate, shape: bars }, Fixture { prop: :arch, shape: arch }]
}

// While it's on, a fountain's jet carries things up and to the right, as far as `top`.
pub data Fountain { x: F64, top: F64, trigger: Trigger }

pub const jet_reach = 34.0
pub const jet_velocity = Vector(70, -620)

pub fn Fountain.jet(self) -> Shape {
  :block(Vector(@x - jet_reach, @top), Vector(@x + jet_reach, ground))
}

// A hoist is a tray that's let down from `top` to `bottom` and pulled back up, once in each loop.
pub data Hoist { x: F64, top: F64, bottom: F64 }

fn Hoist.level(self, tick: F64) -> F64 {
  @top + (@bottom - @top) * (1.0 - (tau * tick / F64(loop_ticks)).cos()) / 2.0
}

// The tick has a fraction, since a tray that moved in jumps would drop out from under the roll.
pub fn Hoist.fixture(self, tick: F64) -> Fixture {
  level = @level(tick)
  Fixture {
    prop: :hoist,
    shape: :block(Vector(@x - 26, level), Vector(@x + 26, level + 8)),
    velocity: Vector(0, (@level(tick + 1) - level) * F64(ticks_per_second)),
  }
}

// The tape is the list of throws that the player has made. All else is worked out from it.
import json { Json }

pub const ticks_per_second = 60
pub const loop_ticks = 10 * ticks_per_second
pub const last_tick = loop_ticks - 1

// Each ball has a color and a lane of the timeline to itself, and there's room for this many.
pub const max_throws = 8

pub const steepest_angle = 85
pub const least_strength = 10
pub const full_strength = 100

pub type Tick = Int where 0 <= it <= last_tick

// An angle is in degrees above the horizontal, and a strength is a percentage.
pub type Angle = Int where -steepest_angle <= it <= steepest_angle
pub type Strength = Int where least_strength <= it <= full_strength

pub data Throw { tick: Tick, angle: Angle, strength: Strength }
pub Throw is Json

pub fn Throw.new(tick: Tick, angle: Angle, strength: Strength) -> Throw {
  Throw { tick, angle, strength }
}

// Each part stops at the end of its range.
pub fn Throw.nudged(self, ticks: Int = 0, degrees: Int = 0, percent: Int = 0) -> Throw {
  Throw {
    tick: (@tick + ticks).clamp(0, last_tick),
    angle: (@angle + degrees).clamp(-steepest_angle, steepest_angle),
    strength: (@strength + percent).clamp(least_strength, full_strength),
  }
}

// The throws are in the order that they were added, which needn't be the order that they happen in.
// Other files can't write them, so a throw can only change by being the newest and being removed.
pub type Tape { pub readonly throws: List<Throw> }
  claim @throws.size <= max_throws

pub Tape is Json

pub fn Tape.new() -> Tape {
  claim result.throws.is_empty()

  Tape { throws: [] }
}

pub fn Tape.is_full(self) -> Bool { @throws.size == max_throws }

// Returns false if the tape is full.
pub fn Tape.add(edit self, throw: Throw) -> Bool {
  claim result == (old @throws.size < max_throws)
  claim if result { @throws == old @throws + [throw] } else { identical(self, old self) }

  if @is_full() { return false }
  @throws.push(throw)
  true
}

pub fn Tape.remove_newest(edit self) -> Throw? {
  claim result == (old @throws).last()
  claim @throws.size == max(old @throws.size - 1, 0)
  claim every i in 0..@throws.size { @throws[i] == (old @throws)[i] }

  @throws.pop()
}

// The tape of the loop before this one. A blank tape follows itself.
pub fn Tape.previous(self) -> Tape {
  claim result.throws == @throws[..max(@throws.size - 1, 0)]

  var earlier = self
  _ = earlier.remove_newest()
  earlier
}

// Two decimal places are enough to tell any two ticks apart.
pub fn time_text(tick: Int) -> Text { "{(F64(tick) / F64(ticks_per_second)).to_fixed(2)} s" }

pub fn Throw.summary(self) -> Text { "{time_text(@tick)} · {@angle}° · {@strength}%" }

// The pigeon eats the roll as soon as they touch. A ball sends it fluttering up for a moment, and
// the roll can go by underneath.
import ./contact { Thing }

pub const flutter_ticks = 50

pub type Pigeon = hungry | startled(since: Int) | fed(since: Int)

pub fn Pigeon.touched_by(self, thing: Thing, tick: Int) -> Pigeon {
  claim (result is :fed(_)) == (self is :fed(_) or (self == :hungry and thing == :roll))

  if self != :hungry { return self }
  if thing == :roll { :fed(tick) } else { :startled(tick) }
}

pub fn Pigeon.at(self, tick: Int) -> Pigeon {
  if self is :startled(since) and tick >= since + flutter_ticks { :hungry } else { self }
}

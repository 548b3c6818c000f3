// A contact is the moment at which two things begin to touch, or one is knocked into the other.
import ./vector { Vector }

// The parts of a courtyard that can be touched, but that nothing knocks out of place.
pub table Prop | label: Str {
  cobbles      | "the cobbles"
  house        | "the house"
  far_wall     | "the far wall"
  balcony      | "the balcony"
  pillar       | "the pillar"
  wall         | "the wall"
  arch         | "the arch"
  gate         | "the gate"
  basket       | "the basket"
  basket_side  | "the basket's side"
  bell         | "the bell"
  awning       | "the awning"
  hoist        | "the hoist"
  fountain     | "the fountain"
  pigeon       | "the pigeon"
}

// Balls are numbered from 1, in the order that their throws were added.
pub type Thing = roll | ball(number: Int) | prop(Prop)

pub fn Thing.label(self) -> Text {
  match self {
    :roll => "the roll"
    :ball(number) => "ball {number}"
    :prop(prop) => prop.label
  }
}

// `mover` is the roll or a ball, and of two balls it's the newer. `x` and `y` say where they met,
// and `speed` how hard. Two loops share a contact only if all of this is the same in both.
pub data Contact { tick: Int, mover: Thing, other: Thing, x: Int, y: Int, speed: Int }

pub fn Contact.spot(self) -> Vector { Vector(F64(@x), F64(@y)) }
pub fn Contact.involves(self, thing: Thing) -> Bool { @mover == thing or @other == thing }

// A player counts the basket's sides as part of it.
pub fn Contact.involves_any_part_of(self, thing: Thing) -> Bool {
  @involves(thing) or (thing == :prop(:basket) and @involves(:prop(:basket_side)))
}

pub fn Contact.is_feeding(self) -> Bool { @mover == :roll and @other == :prop(:pigeon) }

// Names both things, as in "Ball 2 hits the roll".
pub fn Contact.description(self) -> Text {
  capitalized("{@mover.label()} {verb(@mover, @other)} {@other.label()}")
}

pub fn capitalized(sentence: Str) -> Text { "{sentence[..1].upper_ascii()}{sentence[1..]}" }

table verb(mover: Thing, other: Thing) -> Str {
  :roll | :prop(:pigeon)   => "reaches"
  _     | :prop(:pigeon)   => "startles"
  _     | :prop(:bell)     => "rings"
  _     | :prop(:basket)   => "lands in"
  _     | :prop(:fountain) => "rides"
  _     | _                => "hits"
}

fn describe(mover: Thing, other: Thing) -> Text {
  Contact { tick: 0, mover, other, x: 0, y: 0, speed: 0 }.description()
}

expect describe(:ball(2), :roll) == "Ball 2 hits the roll"
expect describe(:ball(3), :ball(1)) == "Ball 3 hits ball 1"
expect describe(:ball(1), :prop(:basket)) == "Ball 1 lands in the basket"
expect describe(:ball(1), :prop(:pigeon)) == "Ball 1 startles the pigeon"
expect describe(:roll, :prop(:pigeon)) == "The roll reaches the pigeon"

// These are written out, since a test that read the labels would share their mistakes.
table sentence_for(prop: Prop) -> Str {
  :cobbles     => "Ball 8 hits the cobbles"
  :house       => "Ball 8 hits the house"
  :far_wall    => "Ball 8 hits the far wall"
  :balcony     => "Ball 8 hits the balcony"
  :pillar      => "Ball 8 hits the pillar"
  :wall        => "Ball 8 hits the wall"
  :arch        => "Ball 8 hits the arch"
  :gate        => "Ball 8 hits the gate"
  :basket      => "Ball 8 lands in the basket"
  :basket_side => "Ball 8 hits the basket's side"
  :bell        => "Ball 8 rings the bell"
  :awning      => "Ball 8 hits the awning"
  :hoist       => "Ball 8 hits the hoist"
  :fountain    => "Ball 8 rides the fountain"
  :pigeon      => "Ball 8 startles the pigeon"
}

test "each prop is called by its own name" {
  prop = each(Prop.all)
  expect describe(:ball(8), :prop(prop)) == sentence_for(prop)
}

test "each ball is called by its own number" {
  number = each(2..9)
  expect describe(:ball(number), :ball(number - 1)) == "Ball {number} hits ball {number - 1}"
}

test "a description names both things" (contact: Contact) {
  sentence = contact.description().lower_ascii()
  expect sentence.starts_with("{contact.mover.label()} ")
  expect sentence.ends_with(" {contact.other.label()}")
}

fn describe(mover: Thing, other: Thing) -> Text {
  Contact { tick: 0, mover, other, x: 0, y: 0, speed: 0 }.description()
}

expect describe(:ball(2), :roll) == "Ball 2 hits the roll"
expect describe(:ball(3), :ball(1)) == "Ball 3 hits ball 1"
expect describe(:ball(1), :prop(:basket)) == "Ball 1 lands in the basket"
expect describe(:ball(1), :prop(:pigeon)) == "Ball 1 startles the pigeon"
expect describe(:roll, :prop(:pigeon)) == "The roll reaches the pigeon"

test "a description names both things" (contact: Contact) {
  sentence = contact.description().lower_ascii()
  expect sentence.starts_with("{contact.mover.label()} ")
  expect sentence.ends_with(" {contact.other.label()}")
}

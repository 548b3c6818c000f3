fn bounce(tick: Int, ball: Int = 1, x: Int = 0) -> Contact {
  Contact { tick, mover: :ball(ball), other: :prop(:cobbles), x, y: 0, speed: 100 }
}

fn added(contact: Contact) -> Mark { Mark { contact, change: :added } }
fn spoiled(contact: Contact) -> Mark { Mark { contact, change: :spoiled } }

expect first_departure([], []) is none
expect first_departure([bounce(5)], [bounce(5)]) is none
expect first_departure([], [bounce(5)]) == added(bounce(5))
expect first_departure([bounce(5), bounce(9)], [bounce(5)]) == spoiled(bounce(9))

test "the marks tell repeated, new and spoiled contacts apart, in order of time" {
  found = marks_for([bounce(10), bounce(30)], [bounce(10), bounce(20, ball: 2), bounce(40)])
  expect found.map(mark => "{mark.contact.tick} {mark.change.label}")
    == ["10 repeated", "20 new", "30 spoiled", "40 new"]
}

test "a contact at the same tick but in another place is a difference" {
  expect first_departure([bounce(5)], [bounce(5, x: 1)]) == added(bounce(5, x: 1))
}

test "in a tie, the newcomer's contact is marked and not the one that it spoiled" {
  expect first_departure([bounce(5)], [bounce(5, ball: 2)]) == added(bounce(5, ball: 2))
}

test "of two new contacts in one tick, the one that happened first is marked" {
  (cause, effect) = (bounce(5, ball: 2), bounce(5, x: 1))
  expect first_departure([bounce(5)], [bounce(5), cause, effect]) == added(cause)
}

test "the earliest difference is found in lists that aren't in order" {
  expect first_departure([bounce(50), bounce(7)], [bounce(90), bounce(50)]) == spoiled(bounce(7))
}

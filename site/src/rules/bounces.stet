// Tells a ball's bounces off the scenery from the hits that matter.
import ./contact { Contact, Prop }
import ./marks { Mark }

// There's no `else`, so that whoever adds a prop has to say which kind it is.
table is_scenery(prop: Prop) -> Bool {
  :cobbles or :house or :balcony or :far_wall or :pillar or :wall or :arch               => true
  :gate or :basket or :basket_side or :bell or :awning or :hoist or :fountain or :pigeon => false
}

fn is_bounce(contact: Contact) -> Bool {
  contact.mover is :ball(_) and contact.other is :prop(prop) and is_scenery(prop)
}

// The marks that the lanes, the list and the tallies are drawn from.
pub fn shown(marks: [Mark], hides_bounces: Bool) -> List<Mark> {
  claim if not hides_bounces { result == marks }
  claim if hides_bounces {
    result == marks.filter(mark => not is_named_a_bounce(mark.contact))
  }

  // The difference in size is what the player is told is hidden.
  claim if hides_bounces {
    marks.size - result.size == marks.count(mark => is_named_a_bounce(mark.contact))
  }

  // The player never loses sight of the roll, the pigeon, a knock, or what works a machine.
  claim every mark in marks {
    if matters(mark.contact) { result.has(mark) }
  }

  marks.filter(mark => not (hides_bounces and is_bounce(mark.contact)))
}

// This is written out apart from the table, so that a slip in one doesn't change both.
spec fn is_named_a_bounce(contact: Contact) -> Bool {
  contact.mover is :ball(_)
    and contact.other is :prop(:cobbles | :house | :balcony | :far_wall | :pillar | :wall | :arch)
}

spec fn matters(contact: Contact) -> Bool {
  contact.involves(:roll) or contact.other is :ball(_) | :prop(:pigeon | :basket | :bell)
}

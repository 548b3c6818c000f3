// Compares the contacts of this loop with those of the one before.
import ./contact { Contact }

// A contact is in both loops, only in this one, or only in the one before.
pub table Change | label: Str {
  repeated       | "repeated"
  added          | "new"
  spoiled        | "spoiled"
}

pub data Mark { contact: Contact, change: Change }

// The contacts of both loops, in order of time. Within a tick the spoiled ones come last, so that a
// newcomer's contact comes before what it prevented.
pub fn marks_for(previous: [Contact], current: [Contact]) -> List<Mark> {
  claim every contact in current {
    any mark in result { mark.contact == contact }
  }

  claim every contact in previous {
    any mark in result { mark.contact == contact }
  }

  claim every mark in result { current.has(mark.contact) == (mark.change != :spoiled) }
  claim every mark in result { previous.has(mark.contact) == (mark.change != :added) }

  // No contact is marked more often than it happened, even if both loops have it.
  claim every contact: Contact {
    result.count(mark => mark.contact == contact)
      == times(contact, if current.has(contact) { current } else { previous })
  }

  claim every later in 0..result.size {
    every earlier in 0..later { result[earlier].contact.tick <= result[later].contact.tick }
  }

  // Putting them in order doesn't change which of a tick's differences comes first.
  claim every tick: Int {
    first_change(tick, result)?.contact == first_difference(tick, previous, current)
  }

  var found = List<Mark>()
  for at, contact in current {
    invariant every counted: Contact {
      found.count(mark => mark.contact == counted) == times(counted, current[..at])
    }

    invariant every tick: Int {
      first_change(tick, found)?.contact == first_missing(tick, current[..at], previous)
    }

    found.push(Mark { contact, change: if previous.has(contact) { :repeated } else { :added } })
  }

  for at, contact in previous {
    invariant every counted: Contact {
      found.count(mark => mark.contact == counted)
        == times(counted, if current.has(counted) { current } else { previous[..at] })
    }

    invariant every tick: Int {
      new = first_missing(tick, current, previous)
      first_change(tick, found)?.contact
        == if new is none { first_missing(tick, previous[..at], current) } else { new }
    }

    if not current.has(contact) { found.push(Mark { contact, change: :spoiled }) }
  }

  found.sort_by(mark => mark.contact.tick)
  found
}

// The first contact that differs between the loops, if any does.
pub fn first_departure(previous: [Contact], current: [Contact]) -> Mark? {
  claim (result is none)
    == ((every contact in current { previous.has(contact) })
      and (every contact in previous { current.has(contact) }))

  // The player is never sent to a contact that the loops share, or told that it's in the wrong one.
  claim if result is some(mark) {
    current.has(mark.contact) == (mark.change == :added)
      and previous.has(mark.contact) == (mark.change == :spoiled)
      and mark.change != :repeated
  }

  // No difference hides before the marker.
  claim if result is some(mark) { agree_before(mark.contact.tick, previous, current) }

  // If several differ in its tick, this says which.
  claim if result is some(mark) {
    mark.contact == first_difference(mark.contact.tick, previous, current)
  }

  marks_for(previous, current).first_where(mark => mark.change != :repeated)
}

spec fn agree_before(tick: Int, previous: [Contact], current: [Contact]) -> Bool {
  (every contact in current { contact.tick >= tick or previous.has(contact) })
    and (every contact in previous { contact.tick >= tick or current.has(contact) })
}

spec fn times(contact: Contact, contacts: [Contact]) -> Int {
  contacts.count(other => other == contact)
}

// A tick's first difference is its first new contact, or if it has none, its first spoiled one.
spec fn first_difference(tick: Int, previous: [Contact], current: [Contact]) -> Contact? {
  new = first_missing(tick, current, previous)
  if new is none { first_missing(tick, previous, current) } else { new }
}

spec fn first_missing(tick: Int, contacts: [Contact], others: [Contact]) -> Contact? {
  contacts.first_where(contact => contact.tick == tick and not others.has(contact))
}

spec fn first_change(tick: Int, listed: [Mark]) -> Mark? {
  listed.first_where(mark => mark.contact.tick == tick and mark.change != :repeated)
}

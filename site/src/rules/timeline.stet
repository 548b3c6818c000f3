// Compares the contacts of this loop with those of the one before.
import ./contact { Contact }

// A contact is in both loops, only in this one, or only in the one before.
pub table Change | label: Str {
  repeated       | "repeated"
  added          | "new"
  spoiled        | "spoiled"
}

pub data Mark { contact: Contact, change: Change }

// The contacts of both loops, in order of time. Within a tick the spoiled ones come last, so that a
// newcomer's contact comes before what it prevented.
pub fn marks(previous: [Contact], current: [Contact]) -> List<Mark> {
  claim every contact in current {
    any mark in result { mark.contact == contact }
  }

  claim every contact in previous {
    any mark in result { mark.contact == contact }
  }

  claim every mark in result { current.has(mark.contact) == (mark.change != :spoiled) }
  claim every mark in result { previous.has(mark.contact) == (mark.change != :added) }

  // No contact is marked more often than it happened, even if both loops have it.
  claim every contact: Contact {
    result.count(mark => mark.contact == contact)
      == times(contact, if current.has(contact) { current } else { previous })
  }

  claim every later in 0..result.size {
    every earlier in 0..later { result[earlier].contact.tick <= result[later].contact.tick }
  }

  var found = List<Mark>()
  for at, contact in current {
    invariant every counted: Contact {
      found.count(mark => mark.contact == counted) == times(counted, current[..at])
    }

    found.push(Mark { contact, change: if previous.has(contact) { :repeated } else { :added } })
  }

  for at, contact in previous {
    invariant every counted: Contact {
      found.count(mark => mark.contact == counted)
        == times(counted, if current.has(counted) { current } else { previous[..at] })
    }

    if not current.has(contact) { found.push(Mark { contact, change: :spoiled }) }
  }

  found.sort_by(mark => mark.contact.tick)
  found
}

// The first contact that differs between the loops, if any does.
pub fn first_departure(previous: [Contact], current: [Contact]) -> Mark? {
  claim (result is none)
    == ((every contact in current { previous.has(contact) })
      and (every contact in previous { current.has(contact) }))

  // The player is never sent to a contact that the loops share, or told that it's in the wrong one.
  claim if result is some(mark) {
    current.has(mark.contact) == (mark.change == :added)
      and previous.has(mark.contact) == (mark.change == :spoiled)
      and mark.change != :repeated
  }

  // No difference hides before the marker.
  claim if result is some(mark) { agree_before(mark.contact.tick, previous, current) }

  marks(previous, current).first_where(mark => mark.change != :repeated)
}

spec fn agree_before(tick: Int, previous: [Contact], current: [Contact]) -> Bool {
  (every contact in current { contact.tick >= tick or previous.has(contact) })
    and (every contact in previous { contact.tick >= tick or current.has(contact) })
}

spec fn times(contact: Contact, contacts: [Contact]) -> Int {
  contacts.count(other => other == contact)
}

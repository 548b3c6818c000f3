import ./contact { Thing }
import ./recording { Recording }
import ./tape { Tape, Throw }

pub fn tape_of(throws: [Throw]) -> Tape {
  var tape = Tape()
  for throw in throws { _ = tape.add(throw) }
  tape
}

// All that happens to one thing during a loop.
pub fn story(recording: Recording, thing: Thing) -> List<Text> {
  recording.contacts
    .filter(contact => contact.involves(thing))
    .map(contact => contact.description())
}

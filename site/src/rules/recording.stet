// A whole loop, worked out ahead so that it can be played, scrubbed and compared.
import ./contact { Contact }
import ./courtyard { Courtyard }
import ./tape { Tape, Throw, last_tick, loop_ticks }
import ./world { World, copies_of_ball }

// `frames[tick]` is the courtyard as that tick begins, and `ending` is as the last one leaves it.
// `overtime` is one tick later still. It's never shown, but tells whether a speed that the last
// tick gave would move a body.
pub data Recording { frames: List<World>, ending: World, overtime: World, contacts: List<Contact> }

pub fn record(yard: Courtyard, tape: Tape) -> Recording {
  claim result.frames.size == loop_ticks
  claim every tick, frame in result.frames { frame.tick == tick }
  claim every tick in 1..loop_ticks {
    identical(result.frames[tick], result.frames[tick - 1].one_tick_on(yard, tape))
  }

  claim identical(result.ending, result.frames[loop_ticks - 1].one_tick_on(yard, tape))
  claim identical(result.overtime, result.ending.one_tick_on(yard, tape))
  claim every frame in result.frames { has_just_the_thrown_balls(frame, tape) }

  // It has just the contacts that each tick found, in the same order and under that tick.
  claim every contact in result.contacts { 0 <= contact.tick < loop_ticks }
  claim every tick, frame in result.frames {
    contacts_at(tick, result.contacts) == frame.one_tick_on(yard, tape).latest_contacts()
  }

  var world = World(yard)
  var frames = List<World>(), contacts = List<Contact>()
  for now in 0..loop_ticks {
    invariant frames.size == now and world.tick == now
    invariant has_just_the_thrown_balls(world, tape)
    invariant now == 0 or identical(world, frames[now - 1].one_tick_on(yard, tape))

    frames.push(world)
    found = world.advance(yard, tape)
    proof ticks_stay_apart(contacts, found, now)
    contacts.append(found)
  }

  var overtime = copy world
  _ = overtime.advance(yard, tape)
  Recording { frames, ending: world, overtime, contacts }
}

// No ball is early, late, doubled or lost, and there's none that nobody threw.
spec fn has_just_the_thrown_balls(frame: World, tape: Tape) -> Bool {
  every number: Int {
    is_thrown = tape.throws.get(number - 1) is some(throw) and throw.tick < frame.tick
    copies_of_ball(number, frame.bodies) == if is_thrown { 1 } else { 0 }
  }
}

spec fn contacts_at(tick: Int, contacts: [Contact]) -> [Contact] {
  contacts.filter(contact => contact.tick == tick)
}

proof fn ticks_stay_apart(earlier: [Contact], latest: [Contact], now: Int) {
  require every contact in earlier { contact.tick < now }
  require every contact in latest { contact.tick == now }

  claim every tick: Int {
    contacts_at(tick, earlier + latest)
      == if tick == now { latest } else { contacts_at(tick, earlier) }
  }
}

// The courtyard as this tick leaves it. The tick after the last gives the overtime.
pub fn Recording.after(self, tick: Int) -> read World {
  if tick == loop_ticks { return @overtime }
  if tick == last_tick { @ending } else { @frames[tick + 1] }
}

// The tick at which the pigeon gets the roll, if it does.
pub fn Recording.fed_at(self) -> Int? {
  @contacts.first_where(contact => contact.is_feeding())?.tick
}

// Removing the newest throw brings back the loop from before it, in every frame and every contact.
pub proof fn removing_restores(yard: Courtyard, before: Tape, throw: Throw) {
  claim before.is_full()
    or identical(record(yard, added_then_removed(before, throw)), record(yard, before))
}

spec fn added_then_removed(before: Tape, throw: Throw) -> Tape {
  var tape = before
  _ = tape.add(throw)
  _ = tape.remove_newest()
  tape
}

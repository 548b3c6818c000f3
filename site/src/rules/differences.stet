// Finds the things that differ from the last loop, and when each of them first does.
import ./body { Body }
import ./contact { Prop, Thing }
import ./courtyard { Courtyard }
import ./recording { Recording }
import ./tape { Tape, loop_ticks }
import ./world { World }

// `tick` is the first that leaves the thing different. `suspects` are all that acted on it then, in
// either loop, whether or not they had changed. `further` are those that acted on any body among
// the suspects, since one that's wedged can pass a push on without moving.
pub data Difference { thing: Thing, tick: Int, suspects: List<Thing>, further: List<Thing> = [] }

// `now` is the loop that `tape` makes, and `before` is the one without its newest throw.
pub fn differences(
  yard: Courtyard,
  tape: Tape,
  before: Recording,
  now: Recording,
) -> List<Difference> {
  claim every thing: Thing { result.count(it => it.thing == thing) <= 1 }
  claim every it in result {
    it.thing != :ball(tape.throws.size) and 0 <= it.tick < loop_ticks
  }

  // Nothing is ever out of place, or in another state, before its difference or without one.
  claim every thing: Thing {
    every tick in 0..loop_ticks {
      if is_older(thing, tape) and looks_different(thing, tick, yard, before, now) {
        any it in result { it.thing == thing and it.tick <= tick }
      }
    }
  }

  // Nothing is said to differ before it does.
  claim every it in result {
    if it.thing is :prop(_) {
      looks_different(it.thing, it.tick, yard, before, now)
    } else {
      is_moved_from(it.tick, it.thing, before, now)
    }
  }

  (last_loop, this_loop) = (Loop(yard, tape.previous(), before), Loop(yard, tape, now))
  var found = List<Difference>()
  things = watched(tape)
  for at, thing in things {
    invariant every counted: Thing {
      found.count(it => it.thing == counted) <= things[..at].count(it => it == counted)
    }

    invariant every done in things[..at] {
      every moment in 0..loop_ticks {
        if looks_different(done, moment, yard, before, now) {
          any it in found { it.thing == done and it.tick <= moment }
        }
      }
    }

    first = match thing {
      :prop(prop) => prop_change(prop, yard, before, now)
      else => body_change(thing, last_loop, this_loop)
    }

    tick = first else continue
    suspects = suspects_for(thing, yard, before.after(tick), now.after(tick))
    further = suspects
      .filter(suspect => suspect is not :prop(_))
      .flat_map(body => suspects_for(body, yard, before.after(tick), now.after(tick)))
    found.push(Difference { thing, tick, suspects, further })
  }

  found
}

spec fn is_older(thing: Thing, tape: Tape) -> Bool {
  thing is not :ball(number) or 1 <= number < tape.throws.size
}

spec fn looks_different(
  thing: Thing,
  tick: Int,
  yard: Courtyard,
  last_loop: Recording,
  this_loop: Recording,
) -> Bool {
  (before, now) = (last_loop.after(tick), this_loop.after(tick))
  match thing {
    :prop(:basket) => before.is_on(:basket) != now.is_on(:basket)
    :prop(:bell) => before.bell_ticks_left != now.bell_ticks_left
    :prop(:gate) => before.gate_lift != now.gate_lift
    :prop(:fountain) =>
      yard.fountain is some(it) and before.is_on(it.trigger) != now.is_on(it.trigger)
    :prop(:pigeon) => (before.pigeon == :hungry) != (now.pigeon == :hungry)
      or (before.pigeon is :fed(_)) != (now.pigeon is :fed(_))
    :prop(_) => false
    else => place_differs(thing, tick, last_loop, this_loop)
  }
}

spec fn place_differs(thing: Thing, tick: Int, before: Recording, now: Recording) -> Bool {
  before.after(tick).body(thing)?.position != now.after(tick).body(thing)?.position
}

spec fn speed_differs(thing: Thing, tick: Int, before: Recording, now: Recording) -> Bool {
  before.after(tick).body(thing)?.velocity != now.after(tick).body(thing)?.velocity
}

// A speed alone isn't enough: the body gets somewhere else, unless the tape ends first.
spec fn is_moved_from(tick: Int, thing: Thing, before: Recording, now: Recording) -> Bool {
  (place_differs(thing, tick, before, now) or speed_differs(thing, tick, before, now))
    and (speed_differs(thing, loop_ticks - 1, before, now)
      or any later in tick..loop_ticks { place_differs(thing, later, before, now) })
}

// All that can differ, apart from the newest ball. Ties are broken in this order.
fn watched(tape: Tape) -> List<Thing> {
  claim every thing: Thing {
    is_wanted = thing is not :prop(prop) or prop is :basket | :bell | :gate | :fountain | :pigeon
    result.count(it => it == thing) == if is_wanted and is_older(thing, tape) { 1 } else { 0 }
  }

  var things: List<Thing> = [:roll]
  for number in 1..tape.throws.size { things.push(:ball(number)) }
  things + [:prop(:basket), :prop(:bell), :prop(:gate), :prop(:fountain), :prop(:pigeon)]
}

fn prop_change(prop: Prop, yard: Courtyard, before: Recording, now: Recording) -> Int? {
  claim if result is some(tick) {
    0 <= tick < loop_ticks and looks_different(:prop(prop), tick, yard, before, now)
  }

  claim every tick in 0..(result else loop_ticks) {
    not looks_different(:prop(prop), tick, yard, before, now)
  }

  first_tick(
    loop_ticks,
    tick => state_of(prop, yard, before.after(tick)) != state_of(prop, yard, now.after(tick)),
  )
}

// A prop that the courtyard doesn't have is always at 0.
fn state_of(prop: Prop, yard: Courtyard, world: World) -> Int {
  match prop {
    :basket => if world.is_on(:basket) { 1 } else { 0 }
    :bell => world.bell_ticks_left
    :gate => world.gate_lift
    :fountain => if world.is_fountain_on(yard) { 1 } else { 0 }
    :pigeon => match world.pigeon {
      :hungry => 0
      :startled(_) => 1
      :fed(_) => 2
    }
    else => 0
  }
}

// A ball that's knocked against a wall can get a new speed, even a high one, and never move. So
// this finds where the places part, and then goes back if it was a speed that parted them.
fn body_change(thing: Thing, before: Loop, now: Loop) -> Int? {
  claim if result is some(first) {
    0 <= first < loop_ticks and is_moved_from(first, thing, before.recording, now.recording)
  }

  claim every earlier in 0..(result else loop_ticks) {
    not place_differs(thing, earlier, before.recording, now.recording)
  }

  var tick = try first_tick(
    loop_ticks + 1,
    tick => before.left_by(tick, thing)?.position != now.left_by(tick, thing)?.position,
  )

  if replay(thing, tick, before, now) is some(body)
      and body.position != before.left_by(tick, thing)?.position {
    tick -= 1

    // A tiny speed may take many ticks to show.
    while replay(thing, tick, before, now) is some(carried)
        and carried == now.left_by(tick, thing) {
      tick -= 1
    }
  }

  if tick < loop_ticks { tick } else { none }
}

// If a body begins this tick with another speed than it did in the last loop, this is what would
// have become of it there with that speed.
fn replay(thing: Thing, tick: Int, before: Loop, now: Loop) -> Body? {
  claim if result is not none and tick <= loop_ticks {
    tick != 0 and speed_differs(thing, tick - 1, before.recording, now.recording)
  }

  if tick == 0 { return none }
  body = try now.left_by(tick - 1, thing)
  if body.velocity == before.left_by(tick - 1, thing)?.velocity { return none }

  var world = before.recording.after(tick - 1).with_body(body)
  _ = world.advance(before.yard, before.tape)
  world.body(thing)
}

fn suspects_for(thing: Thing, yard: Courtyard, before: World, now: World) -> List<Thing> {
  if thing == :prop(:gate) and yard.gate is some(gate) { return [gate.trigger.thing()] }
  if thing == :prop(:fountain) and yard.fountain is some(fountain) {
    return [fountain.trigger.thing()]
  }

  // To a ball, the basket and the bell are the same whether they're on or off.
  (before.felt_by(thing) + now.felt_by(thing)).filter(
    other => other != :prop(:basket) and other != :prop(:bell)
  )
}

fn first_tick(end: Int, is_wanted: fn(Int) -> Bool) -> Int? {
  for tick in 0..end {
    if is_wanted(tick) { return tick }
  }

  none
}

// A loop and one tick more, which shows whether a speed that its last tick gave would move a body.
type Loop { yard: read Courtyard, tape: Tape, recording: read Recording, overtime: World }

fn Loop.new(yard: Courtyard, take tape: Tape, recording: Recording) -> Loop {
  var overtime = copy recording.ending
  _ = overtime.advance(yard, tape)
  Loop { yard, tape, recording, overtime }
}

fn Loop.left_by(self, tick: Int, thing: Thing) -> Body? {
  if tick == loop_ticks { @overtime.body(thing) } else { @recording.after(tick).body(thing) }
}

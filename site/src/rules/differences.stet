// Finds the things that differ from the last loop, and when each of them first does.
import ./body { Body }
import ./contact { Prop, Thing }
import ./courtyard { Courtyard }
import ./recording { Recording }
import ./tape { Tape, loop_ticks }
import ./vector { Vector }
import ./world { World }

// `tick` is the first that leaves the thing different. `suspects` are all that acted on it then, in
// either loop, whether or not they had changed. `further` are those that acted on any body among
// the suspects, since one that's wedged can pass a push on without moving.
pub data Difference { thing: Thing, tick: Int, suspects: List<Thing>, further: List<Thing> = [] }

// The two loops, and what it takes to play a tick of the last one again.
type Comparison {
  yard: read Courtyard,
  last_tape: Tape,
  last_loop: read Recording,
  this_loop: read Recording,
}

// `this_loop` is the loop that `tape` makes, and `last_loop` is the one without its newest throw.
pub fn differences(
  yard: Courtyard,
  tape: Tape,
  last_loop: Recording,
  this_loop: Recording,
) -> List<Difference> {
  claim every thing: Thing { result.count(it => it.thing == thing) <= 1 }
  claim every it in result {
    it.thing != :ball(tape.throws.size) and 0 <= it.tick < loop_ticks
  }

  // Nothing is ever out of place, or in another state, before its difference or without one.
  claim every thing: Thing {
    every tick in 0..loop_ticks {
      if is_older(thing, tape) and looks_different(thing, tick, yard, last_loop, this_loop) {
        any it in result { it.thing == thing and it.tick <= tick }
      }
    }
  }

  // Nothing is said to differ before it does.
  claim every it in result {
    if it.thing is :prop(_) {
      looks_different(it.thing, it.tick, yard, last_loop, this_loop)
    } else {
      is_moved_from(it.tick, it.thing, last_loop, this_loop)
    }
  }

  loops = Comparison { yard, last_tape: tape.previous(), last_loop, this_loop }
  var found = List<Difference>()
  things = watched(tape)
  for at, thing in things {
    invariant every counted: Thing {
      found.count(it => it.thing == counted) <= things[..at].count(it => it == counted)
    }

    invariant every done in things[..at] {
      every moment in 0..loop_ticks {
        if looks_different(done, moment, yard, last_loop, this_loop) {
          any it in found { it.thing == done and it.tick <= moment }
        }
      }
    }

    first = match thing {
      :prop(prop) => loops.prop_change(prop)
      else => loops.body_change(thing)
    }

    tick = first else continue
    suspects = loops.suspects_for(thing, tick)
    further = suspects
      .filter(suspect => suspect is not :prop(_))
      .flat_map(body => loops.suspects_for(body, tick))
    found.push(Difference { thing, tick, suspects, further })
  }

  found
}

spec fn is_older(thing: Thing, tape: Tape) -> Bool {
  thing is not :ball(number) or 1 <= number < tape.throws.size
}

spec fn looks_different(
  thing: Thing,
  tick: Int,
  yard: Courtyard,
  last_loop: Recording,
  this_loop: Recording,
) -> Bool {
  (last_world, this_world) = (last_loop.after(tick), this_loop.after(tick))
  match thing {
    :prop(:basket) => last_world.is_on(:basket) != this_world.is_on(:basket)
    :prop(:bell) => last_world.bell_ticks_left != this_world.bell_ticks_left
    :prop(:gate) => last_world.gate_lift != this_world.gate_lift
    :prop(:fountain) =>
      yard.fountain is some(it) and last_world.is_on(it.trigger) != this_world.is_on(it.trigger)
    :prop(:pigeon) => (last_world.pigeon == :hungry) != (this_world.pigeon == :hungry)
      or (last_world.pigeon is :fed(_)) != (this_world.pigeon is :fed(_))
    :prop(_) => false
    else => place_differs(thing, tick, last_loop, this_loop)
  }
}

spec fn place_differs(thing: Thing, tick: Int, last_loop: Recording, this_loop: Recording) -> Bool {
  last_loop.after(tick).body(thing)?.position != this_loop.after(tick).body(thing)?.position
}

spec fn speed_differs(thing: Thing, tick: Int, last_loop: Recording, this_loop: Recording) -> Bool {
  last_loop.after(tick).body(thing)?.velocity != this_loop.after(tick).body(thing)?.velocity
}

// A speed alone isn't enough: the body gets somewhere else, unless the tape ends first.
spec fn is_moved_from(tick: Int, thing: Thing, last_loop: Recording, this_loop: Recording) -> Bool {
  (place_differs(thing, tick, last_loop, this_loop)
      or speed_differs(thing, tick, last_loop, this_loop))
    and (speed_differs(thing, loop_ticks - 1, last_loop, this_loop)
      or any later in tick..loop_ticks { place_differs(thing, later, last_loop, this_loop) })
}

// All that can differ, apart from the newest ball. Ties are broken in this order.
fn watched(tape: Tape) -> List<Thing> {
  claim every thing: Thing {
    is_wanted = thing is not :prop(prop) or prop is :basket | :bell | :gate | :fountain | :pigeon
    result.count(it => it == thing) == if is_wanted and is_older(thing, tape) { 1 } else { 0 }
  }

  var things: List<Thing> = [:roll]
  for number in 1..tape.throws.size { things.push(:ball(number)) }
  things + [:prop(:basket), :prop(:bell), :prop(:gate), :prop(:fountain), :prop(:pigeon)]
}

fn Comparison.prop_change(self, prop: Prop) -> Int? {
  claim if result is some(tick) {
    0 <= tick < loop_ticks and looks_different(:prop(prop), tick, @yard, @last_loop, @this_loop)
  }

  claim every tick in 0..(result else loop_ticks) {
    not looks_different(:prop(prop), tick, @yard, @last_loop, @this_loop)
  }

  first_tick(
    loop_ticks,
    tick => not is_alike(prop, @yard, @last_loop.after(tick), @this_loop.after(tick)),
  )
}

fn is_alike(prop: Prop, yard: Courtyard, one: World, other: World) -> Bool {
  match prop {
    :basket => one.is_on(:basket) == other.is_on(:basket)
    :bell => one.bell_ticks_left == other.bell_ticks_left
    :gate => one.gate_lift == other.gate_lift
    :fountain => one.is_fountain_on(yard) == other.is_fountain_on(yard)
    :pigeon => match one.pigeon {
      :hungry => other.pigeon is :hungry
      :startled(_) => other.pigeon is :startled(_)
      :fed(_) => other.pigeon is :fed(_)
    }
    else => true
  }
}

// A ball that's knocked against a wall can get a new speed, even a high one, and never move. So
// this finds where the places part. Either something in that very tick parted them, or a speed that
// the body already had, and then the change is when it got that speed.
fn Comparison.body_change(self, thing: Thing) -> Int? {
  claim if result is some(first) {
    0 <= first < loop_ticks and is_moved_from(first, thing, @last_loop, @this_loop)
  }

  claim every earlier in 0..(result else loop_ticks) {
    not place_differs(thing, earlier, @last_loop, @this_loop)
  }

  parted = try first_tick(
    loop_ticks + 1,
    tick => place(thing, @last_loop.after(tick)) != place(thing, @this_loop.after(tick)),
  )

  // Would the speed alone have taken it somewhere else?
  is_moved_by_speed =
    @replay(thing, parted) is some(body) and body.position != place(thing, @last_loop.after(parted))
  changed = if is_moved_by_speed { @origin_of_speed(thing, parted - 1) } else { parted }

  if changed < loop_ticks { changed } else { none }
}

// The tick that gave a body the different speed that it has after the tick `latest`. A tiny speed
// may take many ticks to show, so this goes back over each one that only carried it along.
fn Comparison.origin_of_speed(self, thing: Thing, latest: Int) -> Int {
  proved require 0 <= latest < loop_ticks and speed_differs(thing, latest, @last_loop, @this_loop)
  claim 0 <= result <= latest and speed_differs(thing, result, @last_loop, @this_loop)

  var tick = latest
  while @replay(thing, tick) is some(carried) and carried == @this_loop.after(tick).body(thing) {
    tick -= 1
  }

  tick
}

// If a body begins this tick with another speed than it did in the last loop, this is what would
// have become of it there with that speed.
fn Comparison.replay(self, thing: Thing, tick: Int) -> Body? {
  claim if result is not none and tick <= loop_ticks {
    tick != 0 and speed_differs(thing, tick - 1, @last_loop, @this_loop)
  }

  if tick == 0 { return none }
  body = try @this_loop.after(tick - 1).body(thing)
  if body.velocity == @last_loop.after(tick - 1).body(thing)?.velocity { return none }

  var world = @last_loop.after(tick - 1).with_body(body)
  _ = world.advance(@yard, @last_tape)
  world.body(thing)
}

fn place(thing: Thing, world: World) -> Vector? { world.body(thing)?.position }

fn Comparison.suspects_for(self, thing: Thing, tick: Int) -> List<Thing> {
  if thing == :prop(:gate) and @yard.gate is some(gate) { return [gate.trigger.thing()] }
  if thing == :prop(:fountain) and @yard.fountain is some(fountain) {
    return [fountain.trigger.thing()]
  }

  // To a ball, the basket and the bell are the same whether they're on or off.
  felt = @last_loop.after(tick).felt_by(thing) + @this_loop.after(tick).felt_by(thing)
  felt.filter(other => other != :prop(:basket) and other != :prop(:bell))
}

fn first_tick(end: Int, is_wanted: fn(Int) -> Bool) -> Int? {
  for tick in 0..end {
    if is_wanted(tick) { return tick }
  }

  none
}

// The courtyard at one tick, and how it gets to the next. Nothing here reads a clock or draws a
// random number, so the same throws always make the same ten seconds.
import ./body { Body, hand }
import ./contact { Contact, Thing }
import ./courtyard { Courtyard }
import ./fixture { Fixture, Shape }
import ./machines { Trigger, bell_ticks, gate_ticks, jet_velocity }
import ./pigeon { Pigeon }
import ./tape { Tape, Throw, ticks_per_second }
import ./touches { Touches }

// With steps this short, even the fastest ball can't skip through anything.
const steps_per_tick = 4
const step_seconds = 1.0 / F64(ticks_per_second * steps_per_tick)

// The roll is the first of the bodies until it's eaten, and the balls follow in the order that they
// were launched.
pub type World {
  pub readonly tick: Int = 0,
  pub readonly bodies: List<Body>,
  pub readonly pigeon: Pigeon = :hungry,
  pub readonly gate_lift: Int = 0,
  pub readonly bell_ticks_left: Int = 0,
  touches: Touches,
}

pub fn World.new(yard: Courtyard) -> World {
  roll = Body { thing: :roll, position: yard.roll }
  perches = yard.fixtures(0, 0).filter(fixture => roll.gap_from(fixture.shape).distance < 1.0)
  World {
    bodies: [roll],
    touches: Touches(perches.map(perch => (Thing.roll, Thing.prop(perch.prop)))),
  }
}

pub fn World.body(self, thing: Thing) -> Body? { @bodies.first_where(body => body.thing == thing) }

pub fn World.is_on(self, trigger: Trigger) -> Bool {
  match trigger {
    :basket => @touches.is_touched(:prop(:basket))
    :bell => @bell_ticks_left > 0
  }
}

pub fn World.is_fountain_on(self, yard: Courtyard) -> Bool { @jet(yard) is not none }

// The same courtyard, but with this version of one of its bodies.
pub fn World.with_body(self, body: Body) -> World {
  World { ..self, bodies: @bodies.map(own => if own.thing == body.thing { body } else { own }) }
}

// What touched this thing in the tick that has just been played.
pub fn World.felt_by(self, thing: Thing) -> List<Thing> { @touches.felt_by(thing) }

// Plays one tick, and returns the contacts that began in it.
pub fn World.advance(edit self, yard: Courtyard, tape: Tape) -> List<Contact> {
  claim identical(self, (old self).one_tick_on(yard, tape))
  claim result == @latest_contacts()

  @launch(tape)
  @move(yard)
}

// A tick launches the balls that are due, and all the rest is physics, which can't see the tape.
pub spec fn World.one_tick_on(self, yard: Courtyard, tape: Tape) -> World {
  opaque

  var world = self
  world.launch(tape)
  _ = world.move(yard)
  world
}

// The contacts that began in the tick that has just been played.
pub spec fn World.latest_contacts(self) -> [Contact] { @touches.contacts }

// How many of the bodies are the ball with this number.
pub spec fn copies_of_ball(number: Int, bodies: [Body]) -> Int {
  bodies.count(body => body.thing is :ball(found) and found == number)
}

fn World.launch(edit self, tape: Tape) {
  // Each throw that's due adds its ball once, and no other does.
  claim every number: Int {
    is_due = tape.throws.get(number - 1)?.tick == @tick
    copies_of_ball(number, @bodies)
      == copies_of_ball(number, old @bodies) + (if is_due { 1 } else { 0 })
  }

  claim every body in @bodies[old @bodies.size..] { is_as_thrown(body, tape) }

  // Nothing else changes.
  claim identical(@bodies[..old @bodies.size], old @bodies[..])
  claim identical(self, World { ..old self, bodies: @bodies })

  for index, throw in tape.throws {
    if throw.tick == @tick { @bodies.push(Body.thrown(index + 1, throw)) }
  }
}

// It's a ball that's leaving the hand at its own throw's angle, and at 8.5 units a second for each
// percent of its strength.
spec fn is_as_thrown(body: Body, tape: Tape) -> Bool {
  :ball(number) = body.thing else return false
  throw = tape.throws.get(number - 1) else return false
  (angle, speed) = (F64(throw.angle).to_radians(), F64(throw.strength) * 8.5)
  identical(body.position, hand)
    and identical(body.velocity.x, angle.cos() * speed)
    and identical(body.velocity.y, -angle.sin() * speed)
}

fn World.move(edit self, yard: Courtyard) -> List<Contact> {
  claim @tick == old @tick + 1
  claim every contact in result { contact.tick == old @tick }
  claim every number: Int {
    copies_of_ball(number, @bodies) == copies_of_ball(number, old @bodies)
  }

  @pigeon = @pigeon.at(@tick)
  @work_gate(yard)
  jet = @jet(yard)
  @touches.begin_tick(@tick)
  for step in 1..=steps_per_tick {
    @touches.begin_step()
    for edit body in @bodies { body.fly(step_seconds) }
    if jet is some(water) { @ride(water) }
    @knock_bodies_together()
    @bounce_off(yard.fixtures(F64(@tick) + F64(step) / F64(steps_per_tick), @gate_lift))
    @meet_pigeon(yard.pigeon_outline())
  }

  @listen_for_bell()
  @tick += 1
  @touches.contacts
}

fn World.work_gate(edit self, yard: Courtyard) {
  gate = yard.gate else return
  @gate_lift = (@gate_lift + (if @is_on(gate.trigger) { 1 } else { -1 })).clamp(0, gate_ticks)
}

fn World.listen_for_bell(edit self) {
  is_rung = @touches.contacts.any(contact => contact.other == :prop(:bell))
  @bell_ticks_left = if is_rung { bell_ticks } else { max(@bell_ticks_left - 1, 0) }
}

fn World.jet(self, yard: Courtyard) -> Shape? {
  fountain = try yard.fountain
  if @is_on(fountain.trigger) { fountain.jet() } else { none }
}

fn World.ride(edit self, jet: Shape) {
  for edit body in @bodies {
    gap = body.gap_from(jet)
    @touches.note(body, :prop(:fountain), gap)
    if gap.distance < 0.0 { body.drift_with(jet_velocity, step_seconds) }
  }
}

fn World.knock_bodies_together(edit self) {
  for i in 0..@bodies.size {
    for j in 0..@bodies.size {
      if newness(@bodies[i].thing) > newness(@bodies[j].thing) { @knock(i, j) }
    }
  }
}

// This decides which of two bodies is said to hit the other: the newer one.
fn newness(thing: Thing) -> Int {
  if thing is :ball(number) { number } else { 0 }
}

fn World.knock(edit self, newer: Int, older: Int) {
  (first, second) = (@bodies[newer], @bodies[older])
  gap = first.gap_from(second.outline())
  @touches.note(Body { ..first, velocity: first.velocity - second.velocity }, second.thing, gap)
  if gap.distance >= 0.0 { return }

  @bodies[newer] = first.knocked_by(second, gap)
  @bodies[older] = second.knocked_by(first, gap.reversed())
}

fn World.bounce_off(edit self, fixtures: [Fixture]) {
  for edit body in @bodies {
    for fixture in fixtures {
      gap = body.gap_from(fixture.shape)
      @touches.note(body, :prop(fixture.prop), gap)
      if gap.distance < 0.0 { body.bounce_off(fixture, gap, step_seconds) }
    }
  }
}

fn World.meet_pigeon(edit self, outline: Shape) {
  for body in @bodies {
    gap = body.gap_from(outline)
    if @pigeon == :hungry {
      if @touches.touch_of(body, :prop(:pigeon), gap) == :beginning {
        @pigeon = @pigeon.touched_by(body.thing, @tick)
      }

      @touches.note(body, :prop(:pigeon), gap)
    } else if body.thing != :roll {
      // The pigeon isn't startled by a ball that's already there when it lands.
      @touches.overlook(body, :prop(:pigeon), gap)
    }
  }

  if @pigeon is :fed(_) { @bodies.retain(body => body.thing != :roll) }
}

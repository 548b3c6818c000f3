import codec
import sha256 { Sha256 }
import ./body { Body, hand }
import ./contact { Thing }
import ./courtyard { ground, width }
import ./fixture { Fixture }
import ./helpers { both_loops, busy_tape, crowded_tape, story, tape_of }
import ./machines { Trigger }
import ./marks { first_departure }
import ./puzzles { Puzzle }
import ./vector { Vector }

const plain_yard = Courtyard {
  roll: Vector(500, 385),
  pigeon_x: 850,
  furniture: [Fixture { prop: :pillar, shape: :block(Vector(480, 400), Vector(520, ground)) }],
}

test "nothing happens on a blank tape" {
  recording = record(plain_yard, Tape())
  expect recording.contacts.is_empty()
  expect recording.frames[599].bodies[0].position.y.is_near(385.0, 0.01)
}

// The ball falls 202 units at 700 a second squared, which takes 0.76 s, or 45 ticks and a bit. At
// 170 units a second it has gone 129 units by then, and it lands at about 532 a second.
test "a level throw lands when and where a calculation by hand says" {
  recording = record(plain_yard, tape_of([Throw { tick: 100, angle: 0, strength: 20 }]))
  first = recording.contacts[0]
  expect first.description() == "Ball 1 hits the cobbles"
  expect (first.tick, first.x, first.speed) == (145, 221, 531)
}

test "a recording has what each tick leaves, even the last" {
  recording = record(plain_yard, tape_of([Throw(599, 0, 20)]))
  expect [0, 598, 599, 600].map(tick => recording.after(tick).tick) == [1, 599, 600, 601]
  expect recording.after(598).body(:ball(1)) is none
  expect recording.after(599).body(:ball(1)) is not none
  expect recording.after(599).felt_by(:roll) == [:prop(:pillar)]
}

test "a ball that has settled makes no more contacts" {
  recording = record(plain_yard, tape_of([Throw { tick: 0, angle: -80, strength: 10 }]))
  expect recording.contacts.size == 4 and recording.contacts[3].tick < 130
}

test "every ball leaves the hand at its own tick, angle and strength" (
  puzzle: Puzzle,
  throws: List<Throw>,
) {
  tape = tape_of(throws)
  recording = record(puzzle.courtyard(), tape)
  for index, throw in tape.throws {
    ball = Thing.ball(index + 1)
    var world = copy recording.frames[throw.tick]
    expect world.body(ball) is none

    contacts = world.advance(puzzle.courtyard(), tape)
    launched = world.body(ball) else panic("the ball wasn't thrown")
    if contacts.any(contact => contact.involves(ball)) { continue }

    // This takes away one tick's worth of gravity.
    velocity = launched.velocity - Vector(0, 700.0 / 60.0)
    expect (launched.position - hand).length() < 15.0
    expect (velocity.length() / 8.5).is_near(F64(throw.strength), 0.000001)
    expect (-velocity.y).atan2(velocity.x).to_degrees().is_near(F64(throw.angle), 0.000001)
  }
}

fn expect_same_until_flag(puzzle: Puzzle, tape: Tape) {
  newcomer = Thing.ball(tape.throws.size)
  (last_loop, this_loop) = both_loops(puzzle, tape)
  departure = first_departure(last_loop.contacts, this_loop.contacts)
  if departure is some(mark) {
    expect mark.change == :added and mark.contact.mover == newcomer
  }

  for tick in 0..=(departure?.contact.tick else 599) {
    (then, now) = (last_loop.frames[tick], this_loop.frames[tick])
    expect now.bodies.filter(body => body.thing != newcomer) == then.bodies
    expect now.pigeon == then.pigeon
    expect now.gate_lift == then.gate_lift
    expect now.bell_ticks_left == then.bell_ticks_left
    expect Trigger.all.all(trigger => now.is_on(trigger) == then.is_on(trigger))
  }
}

test "nothing differs until the marked contact, which is the newcomer's" (
  puzzle: Puzzle,
  throws: List<Throw>,
) {
  expect_same_until_flag(puzzle, tape_of(throws))
}

test "nothing differs until the marked contact on a busy tape" (puzzle: Puzzle, seed: Int) {
  expect_same_until_flag(puzzle, busy_tape(puzzle, seed))
}

// A steep throw touches nothing for over two seconds, so between them these cover the whole loop.
test "a newcomer in the air disturbs no gate, bell or pigeon that's at work" {
  puzzle = each(Puzzle.all)
  for tick in 0..600 by 60 {
    expect_same_until_flag(puzzle, tape_of(puzzle.solution() + [Throw(tick, 85, 100)]))
  }
}

test "nothing gets through the walls or the cobbles" (puzzle: Puzzle, throws: List<Throw>) {
  for frame in record(puzzle.courtyard(), tape_of(throws)).frames {
    expect frame.bodies.all(
      body => 16.0 < body.position.x < width - 16 and body.position.y < ground
    )
  }
}

const short_toss = Throw { tick: 0, angle: 0, strength: 20 }

test "the pigeon eats a roll that's knocked its way" {
  yard = Courtyard { roll: Vector(500, ground - 15), pigeon_x: 600 }
  expect record(yard, Tape()).fed_at() is none

  recording = record(yard, tape_of([short_toss]))
  expect story(recording, :roll) == ["Ball 1 hits the roll", "The roll reaches the pigeon"]
  expect recording.fed_at()
    == recording.contacts.last_where(contact => contact.involves(:roll))?.tick
  expect recording.frames[599].pigeon == :fed(recording.fed_at() else -1)
  expect recording.frames[599].body(:roll) is none
}

test "a ball that stops at the pigeon's feet startles it once, and doesn't feed it" {
  yard = Courtyard { ..plain_yard, pigeon_x: 120 }
  recording = record(yard, tape_of([Throw { tick: 0, angle: -85, strength: 10 }]))
  expect story(recording, :prop(:pigeon)) == ["Ball 1 startles the pigeon"]
  expect recording.frames.count(frame => frame.pigeon is :startled(_)) == 50
  expect recording.fed_at() is none
}

// The things that a body may be touching already, apart from the pigeon.
fn neighbors(body: Body, yard: Courtyard, world: World) -> List<Thing> {
  var things = yard.fixtures(F64(world.tick), world.gate_lift)
    .map(fixture => (Thing.prop(fixture.prop), fixture.shape))
  if yard.fountain is some(fountain) { things.push((:prop(:fountain), fountain.jet())) }
  for other in world.bodies {
    if other.thing != body.thing { things.push((other.thing, other.outline())) }
  }

  things.filter(((_, shape)) => body.gap_from(shape).distance <= 1.0).map(((thing, _)) => thing)
}

test "nothing is knocked out of free flight without a contact to show for it" (
  puzzle: Puzzle,
  throws: List<Throw>,
) {
  yard = puzzle.courtyard()
  recording = record(yard, tape_of(throws))
  for tick in 0..599 {
    for body in recording.frames[tick].bodies {
      next = recording.frames[tick + 1].body(body.thing) else continue
      kick = next.velocity - body.velocity - Vector(0, 700.0 / 60.0)
      if kick.length() < 0.001 or not neighbors(body, yard, recording.frames[tick]).is_empty() {
        continue
      }

      expect recording.contacts.any(
        contact => contact.tick == tick and contact.involves(body.thing)
      )
    }
  }
}

test "nothing that's rolling on the cobbles is jolted without a contact to show for it" (
  puzzle: Puzzle,
  seed: Int,
) {
  yard = puzzle.courtyard()
  recording = record(yard, busy_tape(puzzle, seed))
  for tick in 0..599 {
    for body in recording.frames[tick].bodies {
      next = recording.frames[tick + 1].body(body.thing) else continue

      // Drag takes less than a hundredth of its speed in a tick.
      if next.velocity.x.is_near(body.velocity.x, body.velocity.x.abs() / 100) { continue }
      if neighbors(body, yard, recording.frames[tick]) != [:prop(:cobbles)] { continue }
      expect recording.contacts.any(
        contact => contact.tick == tick
          and contact.involves(body.thing)
          and contact.other != :prop(:cobbles)
      )
    }
  }
}

// Balls 1 and 5 lie side by side in the basket, and ball 4 drops onto ball 1.
test "a ball that's knocked into its neighbor makes a contact with it" {
  throws = [
    Throw(30, 45, 31), Throw(150, 12, 62), Throw(376, 83, 85), Throw(342, 26, 33),
    Throw(28, 62, 37),
  ]
  recording = record(Puzzle.gate.courtyard(), tape_of(throws))
  expect recording.frames[396].body(:ball(5)) is some(ball) and ball.velocity.length() < 1.0
  expect recording.frames[397].body(:ball(5)) is some(ball) and ball.velocity.length() > 180.0
  expect recording.contacts
      .filter(contact => contact.tick == 396)
      .map(contact => contact.description())
    == ["Ball 4 hits ball 1", "Ball 5 hits ball 1"]
}

// Gravity and a neighbor's gentle push change a velocity by less than this in a tick.
const least_jolt = 120.0

fn expect_every_jolt_explained(yard: Courtyard, tape: Tape) {
  recording = record(yard, tape)
  for tick in 0..599 {
    for body in recording.frames[tick].bodies {
      next = recording.frames[tick + 1].body(body.thing) else continue
      if (next.velocity - body.velocity).length() < least_jolt { continue }

      // The jet goes on pushing for as long as something rides it.
      if neighbors(body, yard, recording.frames[tick]).has(:prop(:fountain)) { continue }

      // What's knocked into a wall that it was lying against may bounce off in the next tick.
      expect recording.contacts.any(
        contact => tick - 1 <= contact.tick <= tick and contact.involves(body.thing)
      )
    }
  }
}

test "nothing is jolted without a contact to show for it, whatever it's touching" (
  puzzle: Puzzle,
  seed: Int,
) {
  expect_every_jolt_explained(puzzle.courtyard(), busy_tape(puzzle, seed))
  expect_every_jolt_explained(puzzle.courtyard(), crowded_tape(puzzle, seed))
}

test "balls that have settled in a heap make no more contacts" {
  throws = List.filled_by(4, i => Throw(i * 40, 45, 31))
  recording = record(Puzzle.gate.courtyard(), tape_of(throws))
  expect recording.frames[599].bodies.count(body => (body.position.x - 290).abs() < 30.0) == 4
  expect recording.contacts.all(contact => contact.tick < 400)
}

// It covers every contact and flag of ten tapes, and just where each tape leaves everything.
fn fingerprint(puzzle: Puzzle) -> Text {
  var hash = Sha256()
  for seed in 0..10 {
    tape = if seed < 8 { busy_tape(puzzle, seed) } else { crowded_tape(puzzle, seed) }
    (last_loop, this_loop) = both_loops(puzzle, tape)
    for it in this_loop.contacts {
      hash.add("{it.tick} {it.description()} {it.x} {it.y} {it.speed}")
    }

    for body in this_loop.frames[599].bodies { hash.add("{body.position.x} {body.position.y}") }
    hash.add("{first_departure(last_loop.contacts, this_loop.contacts)?.contact.tick else -1}")
  }

  codec.hex(hash.digest()[..6])
}

// A saved tape is only its throws, so any change to the physics would spoil players' solutions.
test "tapes play as they always have" {
  set_time_limit(120s)
  expect Puzzle.all.map(fingerprint) == [
    "748cb2734634", "79310192b5d7", "a65db46e70e9", "ede530e17df7", "b971b11e6365", "7a0426c79c97",
  ]
}

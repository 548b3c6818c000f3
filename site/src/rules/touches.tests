import ./fixture { Shape }
import ./helpers { busy_tape }
import ./puzzles { Puzzle }
import ./recording { Recording, record }
import ./vector { Vector }

data Landmark { name: Text, shape: Shape }

fn box(name: Str, left: F64, top: F64, right: F64, bottom: F64) -> Landmark {
  Landmark { name, shape: :block(Vector(left, top), Vector(right, bottom)) }
}

fn disc(name: Str, x: F64, y: F64, radius: F64) -> Landmark {
  Landmark { name, shape: :disc(Vector(x, y), radius) }
}

const sky = -2000.0

fn basket(x: F64) -> List<Landmark> {
  [
    box("the basket", x - 27, 469, x + 27, 475),
    box("the basket's side", x - 41, 429, x - 21, 475),
    box("the basket's side", x + 21, 429, x + 41, 475),
  ]
}

fn gateway(x: F64, lintel: F64) -> List<Landmark> {
  [box("the arch", x - 18, sky, x + 18, lintel), box("the gate", x - 6, lintel, x + 6, 480)]
}

// What a player sees where. It's written out, so that it can't share a courtyard's mistakes.
fn landmarks(puzzle: Puzzle) -> List<Landmark> {
  own: List<Landmark> = match puzzle {
    :pillar => [box("the pillar", 463, 380, 497, 480), disc("the pigeon", 820, 458, 24)]
    :gate => basket(290) + gateway(690, 360) + [
      box("the pillar", 453, 400, 487, 480),
      disc("the pigeon", 850, 458, 24),
    ]
    :bell => gateway(730, 360) + [
      box("the pillar", 313, 410, 347, 480),
      disc("the bell", 480, 150, 22),
      disc("the pigeon", 870, 458, 24),
    ]
    :wall => basket(220) + gateway(810, 310) + [
      box("the pillar", 343, 290, 377, 480),
      box("the awning", 416, 406, 604, 414),
      box("the wall", 612, 350, 648, 480),
      disc("the pigeon", 890, 458, 24),
    ]
    :fountain => [
      disc("the bell", 300, 130, 22),
      box("the pillar", 323, 420, 357, 480),
      box("the fountain", 556, 300, 624, 480),
      box("the wall", 662, 220, 698, 480),
      disc("the pigeon", 860, 458, 24),
    ]
    :hoist => basket(200) + gateway(820, 330) + [
      disc("the bell", 240, 130, 22),
      box("the hoist", 354, 110, 406, 438),
      box("the fountain", 526, 340, 594, 480),
      box("the wall", 622, 280, 658, 480),
      disc("the pigeon", 895, 458, 24),
    ]
  }

  own + [
    box("the house", 0, sky, 16, 480),
    box("the balcony", 0, 322, 80, 334),
    box("the far wall", 944, sky, 960, 480),
    box("the cobbles", 0, 480, 960, 540),
  ]
}

// A contact's place is rounded to whole units.
fn Landmark.is_site_of(self, contact: Contact) -> Bool {
  contact.description().ends_with(" {@name}") and @shape.gap_to(contact.spot()).distance < 1.0
}

test "a contact names what stands at its place, and a ball can touch all that stands there" {
  set_time_limit(120s)
  puzzle = each(Puzzle.all)
  plan = landmarks(puzzle)
  var untouched = copy plan
  for seed in 0..100 {
    for contact in record(puzzle.courtyard(), busy_tape(puzzle, seed)).contacts {
      if contact.other is not :prop(_) { continue }
      expect plan.any(landmark => landmark.is_site_of(contact))
      if contact.mover != :roll {
        untouched.retain(landmark => not landmark.is_site_of(contact))
      }
    }
  }

  expect untouched.map(landmark => landmark.name) == []
}

// A body goes less than 25 units in a tick. A ball that's in no frame yet is leaving the hand.
fn is_within_reach(thing: Thing, contact: Contact, recording: Recording) -> Bool {
  start = recording.frames[contact.tick].body(thing) else Body { thing, position: body.hand }
  (start.position - contact.spot()).length() < start.radius() + 25.0
}

test "the balls or the roll that a contact names were there" (puzzle: Puzzle, seed: Int) {
  recording = record(puzzle.courtyard(), busy_tape(puzzle, seed))
  for contact in recording.contacts {
    expect is_within_reach(contact.mover, contact, recording)
    expect contact.other is :prop(_) or is_within_reach(contact.other, contact, recording)
    expect contact.mover != contact.other
    expect recording.contacts.count(other => other == contact) == 1
  }
}

// Says whether each step, at these distances from the wall, begins a contact.
fn beginnings(distances: [F64]) -> List<Bool> {
  ball = Body { thing: :ball(1), position: Vector {} }
  var touches = Touches([]), found = List<Bool>()
  for distance in distances {
    touches.begin_step()
    gap = Gap { distance, normal: Vector(-1, 0) }
    found.push(touches.touch_of(ball, :prop(:wall), gap) == :beginning)
    touches.note(ball, :prop(:wall), gap)
    expect touches.contacts.size == found.count(is_new => is_new)
  }

  found
}

test "two things make contact when they overlap, and again only after they've parted" {
  expect beginnings([0.5, -0.1, -0.1, 0.9, -0.1, 1.1, -0.1])
    == [false, true, false, false, false, false, true]
}

// Says whether a ball feels this thing in each tick, which has one step at the given distance.
fn feelings(other: Thing, distances: [F64]) -> List<Bool> {
  ball = Body { thing: :ball(2), position: Vector {} }
  var touches = Touches([]), found = List<Bool>()
  for tick, distance in distances {
    touches.begin_tick(tick)
    touches.begin_step()
    touches.note(ball, other, Gap { distance, normal: Vector(-1, 0) })
    expect touches.felt_by(other).has(ball.thing) == touches.felt_by(ball.thing).has(other)
    found.push(touches.felt_by(ball.thing) == [other])
  }

  found
}

test "any push is felt, the basket feels what holds it, and the pigeon feels only a contact" {
  distances = [0.5, -0.1, -0.1, 0.9, 1.1]
  expect feelings(each(Thing.ball(1), :prop(:gate), :prop(:fountain)), distances)
    == [false, true, true, false, false]
  expect feelings(:prop(:basket), distances) == [false, true, true, true, false]
  expect feelings(:prop(:pigeon), distances) == [false, true, false, false, false]
}

// One frame of a loop.
import ../colors { color_of }
import ../rules/body { Body }
import ../rules/contact { Contact }
import ../rules/courtyard { Courtyard }
import ../rules/recording { Recording }
import ../rules/tape { Tape }
import ./bird
import ./bodies
import ./brush { Brush }
import ./machinery
import ./masonry
import ./thrower

const ripple_ticks = 16

pub fn paint(brush: Brush, yard: Courtyard, tape: Tape, recording: Recording, tick: Int) {
  world = recording.frames[tick]
  thrower.paint(brush, tape, tick)
  machinery.paint(brush, yard, world)
  for fixture in yard.fixtures(0, 0) { masonry.paint(brush, fixture) }
  for body in world.bodies {
    bodies.shadow(brush, body)
    trail(brush, recording, body, tick)
  }

  bird.paint(brush, yard.pigeon_x, world.pigeon, tick)
  for contact in recording.contacts { ripple(brush, contact, tick) }
  for body in world.bodies { bodies.paint(brush, body) }
}

// Three strokes of different lengths overlap to make a trail that tapers.
fn trail(brush: Brush, recording: Recording, body: Body, tick: Int) {
  for (length, thickness) in [(24, 3.0), (14, 7.0), (7, 11.0)] {
    frames = recording.frames[max(tick - length, 0)..tick + 1]
    points = frames.filter_map(frame => frame.body(body.thing)?.position)
    brush.path(points).stroke("{color_of(body.thing)}55", thickness)
  }
}

fn ripple(brush: Brush, contact: Contact, tick: Int) {
  age = F64(tick - contact.tick) / F64(ripple_ticks)
  if not (0.0 <= age < 1.0) { return }
  radius = 6 + age * min(8 + F64(contact.speed) / 25, 30.0)
  brush.circle(contact.spot(), radius).stroke("rgb(255 255 255 / {1 - age})", 3)
}

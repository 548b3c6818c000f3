// What's painted over the scene to show that it's a tape, and how this loop differs from the last.
import ../colors { amber, color_of }
import ../rules/contact { Contact }
import ../rules/courtyard { height, width }
import ../rules/vector { Vector }
import ../rules/world { World }
import ./brush { Brush, cream, ink, scatter }

const callout_ticks = 50

// A ghost is where something was at this tick of the last loop, if it's somewhere else now.
pub fn ghosts(brush: Brush, before: World, now: World) {
  for body in before.bodies {
    if now.body(body.thing)?.position == body.position { continue }
    brush.circle(body.position, body.radius()).fill("{color_of(body.thing)}55")
    brush.stroke_dashed("{ink}99", 1.4)
  }
}

pub fn departure(brush: Brush, contact: Contact, tick: Int) {
  if not (contact.tick <= tick < contact.tick + callout_ticks) { return }
  brush.circle(contact.spot(), 26).stroke(ink, 7)
  brush.stroke(amber, 4)
  brush.caption(contact.description(), contact.spot() - Vector(0, 54), amber)
}

// The streaks of a videotape that's being wound back.
pub fn rewind_streaks(brush: Brush, tick: Int) {
  brush.box(0, 0, width, height).fill("#27407a22")
  for streak in 0..36 {
    band = F64(streak % 3) * 180 + F64(tick) * 0.25
    (x, length) = (scatter(streak + tick) * width, 60 + scatter(streak) * 300)
    brush.box(x - length / 2, band + scatter(streak + 9) * 26, length, 2).fill("#ffffff88")
  }

  for x in [50.0, 74.0] {
    brush.polygon([(x, 44), (x + 24, 28), (x + 24, 60)]).fill(cream)
  }
}

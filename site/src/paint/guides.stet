// What's painted over the scene to help with the next throw.
import ../colors { color_of }
import ../rules/aim { Preview, spot_for }
import ../rules/body { ball_radius, hand }
import ../rules/label { beside_aim }
import ../rules/recording { Recording }
import ../rules/tape { Throw, loop_ticks, ticks_per_second, time_text }
import ../rules/vector { Vector }
import ./bodies
import ./brush { Brush, cream, ink }

pub fn full_aim(brush: Brush, number: Int, draft: Throw, preview: Preview) {
  color = color_of(:ball(number))
  brush.line(hand, spot_for(draft)).stroke_dashed("#3b2a2c77", 1.5)
  brush.circle(spot_for(draft), 6).solid(cream)
  dots(brush, preview.path, color)
  brush.placed(hand, () => bodies.ball(brush, number))

  if preview.contact is some(contact) and preview.path.last() is some(end) {
    brush.circle(end, ball_radius).fill("{color}99")
    brush.circle(end, ball_radius).stroke_dashed(ink, 1.5)
    words = "{contact.other.label()}, {time_text(contact.tick)}"
    area = beside_aim(brush.half_caption(words), preview.path, contact.spot())
    brush.caption_in(area, words, cream)
  }
}

// Where everything that's in play is going in the next two seconds, for a throw to meet or avoid.
pub fn paths_ahead(brush: Brush, recording: Recording, tick: Int) {
  frames = recording.frames[tick..min(tick + 2 * ticks_per_second, loop_ticks)]
  for body in frames[0].bodies {
    points = frames.filter_map(frame => frame.body(body.thing)?.position)
    brush.path(points.filter(point => (point - body.position).length() > body.radius()))
      .stroke(color_of(body.thing), 1.5)
  }
}

// While the tape plays, only the start of the path shows, so that it doesn't hide the action. A
// blank tape has no action, and invites a throw instead.
pub fn resting_aim(brush: Brush, number: Int, preview: Preview) {
  if number == 1 { return invitation(brush, preview) }
  dots(brush, preview.path[..min(preview.path.size, 11)], color_of(:ball(number)))
}

fn invitation(brush: Brush, preview: Preview) {
  dots(brush, preview.path, color_of(:ball(1)))
  brush.placed(hand, () => bodies.ball(brush, 1))
  brush.caption("Drag to aim, and let go to throw", hand + Vector(150, -84), cream)
}

fn dots(brush: Brush, path: [Vector], color: Str) {
  for index in 2..path.size by 2 {
    brush.circle(path[index], 2.8).fill(color)
    brush.stroke(ink, 0.8)
  }
}

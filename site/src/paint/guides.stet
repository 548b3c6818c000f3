// What's painted over the scene to help with the next throw.
import ../colors { color_of }
import ../rules/aim { Preview, spot_for }
import ../rules/body { ball_radius, hand }
import ../rules/tape { Throw, time_text }
import ../rules/vector { Vector }
import ./bodies
import ./brush { Brush, ink }

pub fn full_aim(brush: Brush, number: Int, draft: Throw, preview: Preview) {
  color = color_of(:ball(number))
  brush.line(hand, spot_for(draft)).stroke_dashed("#3b2a2c77", 1.5)
  brush.circle(spot_for(draft), 6).solid("#fffaf0")
  dots(brush, preview.path, color)
  brush.placed(hand, () => bodies.ball(brush, number))

  if preview.contact is some(contact) and preview.path.last() is some(end) {
    brush.circle(end, ball_radius).fill("{color}99")
    brush.circle(end, ball_radius).stroke_dashed(ink, 1.5)
    brush.caption(
      "{contact.other.label()}, {time_text(contact.tick)}",
      end - Vector(0, 40),
      "#fffaf0",
    )
  }
}

// This shows while the tape is blank.
pub fn invitation(brush: Brush, preview: Preview) {
  dots(brush, preview.path, color_of(:ball(1)))
  brush.placed(hand, () => bodies.ball(brush, 1))
  brush.caption("Drag to aim, and let go to throw", hand + Vector(150, -70), "#fffaf0")
}

fn dots(brush: Brush, path: [Vector], color: Str) {
  for index in 2..path.size by 2 {
    brush.circle(path[index], 2.8).fill(color)
    brush.stroke(ink, 0.8)
  }
}

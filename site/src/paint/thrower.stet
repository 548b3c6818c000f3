// The player on the balcony. Each earlier throw is made again by an echo in that ball's color.
import ../colors { color_of }
import ../rules/body { hand }
import ../rules/tape { Tape }
import ../rules/vector { Vector }
import ./bodies
import ./brush { Brush, cream, ink }

const skin = "#c98d64"
const shoulder = Vector(62, 279)

// An echo fades in for this many ticks before its throw, and out for as many after.
const echo_ticks = 24.0

pub fn paint(brush: Brush, tape: Tape, tick: Int) {
  figure(brush, cream, 0.25)
  for index, throw in tape.throws {
    progress = F64(tick - throw.tick) / echo_ticks
    if progress.abs() >= 1.0 { continue }
    brush.placed(
      Vector {},
      opacity: 1 - progress * progress,
      () => echo(brush, index + 1, progress),
    )
  }
}

// The ball leaves when `progress` passes 0.
fn echo(brush: Brush, number: Int, progress: F64) {
  swing = if progress < 0.0 { -2.4 * (-progress).sqrt() } else { 1.3 * progress.sqrt() }
  figure(brush, color_of(:ball(number)), swing)
  if progress > 0.0 { return }
  brush.placed(
    shoulder,
    tilt: swing,
    () => brush.placed(hand - shoulder, () => bodies.ball(brush, number)),
  )
}

fn figure(brush: Brush, shirt: Str, swing: F64) {
  for x in [49.0, 58.0] { brush.box(x, 298, 8, 24, corner: 2).solid("#41557a") }
  brush.box(47, 272, 21, 30, corner: 7).solid(shirt)
  brush.oval(47, 252, 5.5, 5.5).fill(ink)
  brush.oval(58, 261, 10.5, 10.5).solid(skin)
  brush.oval(54.5, 256, 10.5, 6, tilt: -0.6).fill(ink)
  brush.oval(63.5, 260, 1.4, 1.4).fill(ink)
  brush.arc(Vector(63, 263), 3.5, 1.1, 1.3).stroke(ink, 1)
  brush.placed(shoulder, tilt: swing, () => {
    wrist = (hand - shoulder) * 0.75
    brush.line(Vector {}, wrist).stroke(ink, 9)
    brush.line(Vector {}, wrist).stroke(shirt, 5.5)
    brush.circle(wrist, 4).solid(skin)
  })
}

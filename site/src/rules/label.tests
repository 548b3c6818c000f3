import ./aim { Preview, preview }
import ./helpers { busy_tape }
import ./puzzles { Puzzle }
import ./recording { record }
import ./tape { Tape, Throw }

// These are half the size of a short label on a desktop, and of a long one on a phone.
const halves = [Vector(60, 13.5), Vector(220, 23.4)]

fn distance_to(area: Area, point: Vector) -> F64 {
  (low, high) = (area.center - area.half, area.center + area.half)
  (Vector(point.x.clamp(low.x, high.x), point.y.clamp(low.y, high.y)) - point).length()
}

fn expect_well_placed(aim: Preview) {
  contact = aim.contact else return
  ball = aim.path.last() else panic("a path has a point")
  for half in halves {
    area = beside_aim(half, aim.path, contact.spot())
    (low, high) = (area.center - half, area.center + half)
    expect area.half == half
    expect low.x >= 1 and high.x <= 959 and low.y >= 1 and high.y <= 479
    expect distance_to(area, ball) >= 13 and distance_to(area, contact.spot()) >= 3

    // A ball that's above the picture is nearest to its top edge.
    expect distance_to(area, Vector(ball.x, max(ball.y, 0.0))) <= 50
  }
}

test "a label is in the picture and beside the dots' end, and covers neither ball nor spot" {
  yard = each(Puzzle.all).courtyard()
  recording = record(yard, Tape())
  for angle in -85..=85 by 5 {
    for strength in 10..=100 by 3 {
      draft = Throw(200, angle, strength)
      expect_well_placed(preview(yard, Tape(), recording, draft) else panic("the tape has room"))
    }
  }
}

test "so is the label of a throw among other balls" (puzzle: Puzzle, seed: Int) {
  (yard, tape) = (puzzle.courtyard(), busy_tape(puzzle, seed))
  draft = tape.throws.last() else panic("a busy tape has a throw")
  aim = preview(yard, tape.previous(), record(yard, tape.previous()), draft)
  expect_well_placed(aim else panic("the tape had room"))
}

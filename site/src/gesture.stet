// Aiming on the picture. A press aims, and letting go after a drag adds the throw.
import ./fingers
import ./game
import ./player
import ./rules/aim { throw_toward }
import ./rules/courtyard { width }
import ./rules/tape { Tick }
import ./rules/vector { Vector }

// A pointer that has moved fewer of the screen's pixels than this has only been pressed.
const least_drag = 8.0

// `start` is a place in the window, so the picture's moving doesn't count as the pointer's.
data Drag { pointer: Int, start: Vector, has_moved: Bool = false, before: game.Bookmark }

var drag: Drag? = none

// A key or another finger may change the tape during a drag, which then mustn't add a throw too.
task forget_stale_drag {
  restart on game.puzzle, game.tape

  @drag = none
}

pub fn press(event: PointerEvent) {
  if event.button != 0 or game.tape.is_full() or fingers.are_pinching { return }
  if @drag is some(drag) and drag.pointer != event.id { return }

  @drag = Drag { pointer: event.id, start: in_window(event), before: game.bookmark() }

  // Someone who has stopped the tape is aiming at the moment that they can see.
  aim_at(event, if player.motion == :paused { player.tick } else { game.draft.tick })
}

pub fn move(event: PointerEvent) {
  held = drag_of(event) else return
  has_moved = held.has_moved or (in_window(event) - held.start).length() >= least_drag
  @drag = Drag { ..held, has_moved }

  // This is a pinch too, though the browser leaves it alone if the other finger is on a lane or
  // dial.
  if has_moved and event.touch and fingers.on_screen > 1 { return cancel() }

  // A tap's slip isn't meant, but a mouse can be nudged to aim finely.
  if has_moved or not (event.touch or event.pen) { aim_at(event, game.draft.tick) }
}

pub fn release(event: PointerEvent) {
  ended = drag_of(event) else return
  @drag = none
  if ended.has_moved { game.add_draft() }
}

// Gives up the drag, and puts the dials and the player back as they were.
pub fn cancel() {
  if @drag.take() is some(abandoned) { game.return_to(abandoned.before) }
}

fn drag_of(event: PointerEvent) -> Drag? {
  if @drag?.pointer == event.id { @drag } else { none }
}

fn in_window(event: PointerEvent) -> Vector { Vector(event.client_x, event.client_y) }

fn aim_at(event: PointerEvent, tick: Tick) {
  game.set_draft(throw_toward(Vector(event.x, event.y) * (width / event.width), tick))
}

// Aiming on the picture. A press aims, and letting go after a drag adds the throw.
import ./fingers
import ./game
import ./player
import ./press { undoable_press }
import ./rules/aim { throw_toward }
import ./rules/courtyard { width }
import ./rules/tape { Tick }
import ./rules/vector { Vector }

// A pointer that has moved fewer of the screen's pixels than this has only been pressed.
const least_drag = 8.0

// `start` is a place in the window, so the picture's moving doesn't count as the pointer's.
data Pointer { id: Int = 0, start: Vector = Vector {}, has_moved: Bool = false }

live press = undoable_press()

// The pointer that made the latest press.
var pointer = Pointer {}

// A key or another finger may change the tape during a drag, which then mustn't add a throw too.
task end_stale_press {
  restart on game.puzzle, game.tape

  @press.end()
}

task give_way_to_pinch {
  run while fingers.are_pinching()

  @press.give_up()
}

pub fn begin(event: PointerEvent) {
  if event.button != 0 or game.tape.is_full() or fingers.are_pinching() { return }
  if @press.is_held and @pointer.id != event.id { return }

  @press.begin()
  @pointer = Pointer { id: event.id, start: in_window(event) }

  // Someone who has stopped the tape is aiming at the moment that they can see.
  aim_at(event, if player.motion == :paused { player.tick } else { game.draft.tick })
}

pub fn move(event: PointerEvent) {
  if not is_pressing(event) { return }
  if (in_window(event) - @pointer.start).length() >= least_drag { @pointer.has_moved = true }
  if fingers.are_pinching(is_one_dragging: event.touch and @pointer.has_moved) { return give_up() }

  // A tap's slip isn't meant, but a mouse can be nudged to aim finely.
  if @pointer.has_moved or not (event.touch or event.pen) { aim_at(event, game.draft.tick) }
}

pub fn end(event: PointerEvent) {
  if not is_pressing(event) { return }
  @press.end()
  if @pointer.has_moved { game.add_draft() }
}

pub fn give_up() { @press.give_up() }

fn is_pressing(event: PointerEvent) -> Bool { @press.is_held and @pointer.id == event.id }
fn in_window(event: PointerEvent) -> Vector { Vector(event.client_x, event.client_y) }

fn aim_at(event: PointerEvent, tick: Tick) {
  game.set_draft(throw_toward(Vector(event.x, event.y) * (width / event.width), tick))
}

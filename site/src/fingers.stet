// The fingers that are on the screen. These come from touch events, since a finger's pointer events
// end as soon as the browser takes it for scrolling or zooming.
import browser

var on_screen = 0
pub var on_picture = 0

// This is true from when two are on the picture until every one has lifted.
var have_paired = false

// Two fingers on the picture are a pinch. So is one that's dragging there while another is anywhere
// else, though the browser leaves that alone if the other is on a lane or a dial.
pub fn are_pinching(is_one_dragging: Bool = false) -> Bool {
  @have_paired or (is_one_dragging and @on_screen > 1)
}

task watch {
  document.on_touchstart(event => count(event), capture: true, passive: true)
  document.on_touchend(event => count(event), capture: true, passive: true)
  document.on_touchcancel(event => count(event), capture: true, passive: true)
}

fn count(event: TouchEvent) {
  @on_screen = event.touches.size
  @on_picture = event.touches.count(finger => finger.target.as<Element>()?.id == "courtyard")
  @have_paired = @on_picture > 1 or (@have_paired and @on_screen > 0)
}

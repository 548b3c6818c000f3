// The fingers that are on the screen. These come from touch events, since a finger's pointer events
// end as soon as the browser takes it for scrolling or zooming.
import browser
import ./gesture

pub var on_screen = 0
pub var on_picture = 0

// This is true from when two are on the picture until every one has lifted.
pub var are_pinching = false

task watch {
  document.on_touchstart(event => count(event), capture: true, passive: true)
  document.on_touchend(event => count(event), capture: true, passive: true)
  document.on_touchcancel(event => count(event), capture: true, passive: true)
}

fn count(event: TouchEvent) {
  @on_screen = event.touches.size
  @on_picture = event.touches.count(finger => finger.target.as<Element>()?.id == "courtyard")
  @are_pinching = @on_picture > 1 or (@are_pinching and @on_screen > 0)
  if @are_pinching { gesture.cancel() }
}

// The fingers that are on the screen. These come from touch events, since a finger's pointer events
// end as soon as the browser takes it for scrolling or zooming.
import browser

pub var on_picture = 0

task watch {
  document.on_touchstart(event => count(event), capture: true, passive: true)
  document.on_touchend(event => count(event), capture: true, passive: true)
  document.on_touchcancel(event => count(event), capture: true, passive: true)
}

fn count(event: TouchEvent) {
  @on_picture = event.touches.count(finger => finger.target.as<Element>()?.id == "courtyard")
}

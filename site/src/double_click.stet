// Makes a double click do what one click does, wherever its second press lands.
import browser

const double_click_time = 500ms

// `place` is where the button was when it was clicked.
data Click { button: Element, place: DOMRect }

var recent: Click? = none

// If the second press lands on the same button, this ignores it.
pub view OnceButton(children: view(), on.press, ...button) {
  <button ... on.click={if event.click_count < 2 { on.press() }}>
    children()
  </button>
}

// A click can also move its button or close its dialog, and the second press then lands on
// something else. Stet drops that press's click, but the sliders, the lanes and the picture don't
// wait for one. So for a moment, a press in that place reaches the button or nothing.
pub fn watch_buttons() {
  document.on_click(
    event => if event.target_element?.closest("button") is some(button) { remember(button) },
    capture: true,
  )
}

action remember(button: Element) {
  restart if running

  @recent = Click { button, place: button.get_bounding_client_rect() }
  await sleep(double_click_time)
  @recent = none
}

// These don't listen for longer than they must, since scrolling has to wait for the last of them.
task drop_stray_presses {
  run while @recent is not none

  document.on_pointerdown(event => check_pointer(event), capture: true)
  document.on_pointerup(event => check_pointer(event), capture: true)
  document.on_touchstart(event => check_touch(event), capture: true, passive: false)
}

fn check_pointer(event: MouseEvent) { drop_if_stray(event, event.client_x, event.client_y) }

// A slider follows a finger even if its pointer events are stopped.
fn check_touch(event: TouchEvent) {
  for finger in event.changed_touches { drop_if_stray(event, finger.client_x, finger.client_y) }
}

fn drop_if_stray(event: Event, x: F64, y: F64) {
  Click { button, place } = @recent else return
  is_in_place = place.left <= x <= place.right and place.top <= y <= place.bottom
  if is_in_place and not button.contains(event.target_element) {
    event.prevent_default()
    event.stop_propagation()
  }
}

// Holds the picture still under a finger. Another tab's save can resize what's above the picture,
// or shorten a page that's scrolled to its end, so those keep their heights until it's let go.
import browser
import ./fingers

pub fn hold_still(picture: HTMLElement) {
  above = parts_above(picture)

  // What's inside them may still move, and the page mustn't scroll to follow that.
  for part in above { part.style.set_property("overflow-anchor", "none") }

  held = above + [document.body]
  loop {
    await until fingers.on_picture > 0
    for part in held {
      part.style.set_property("height", "{part.get_bounding_client_rect().height}px")
    }

    await until fingers.on_picture == 0
    for part in held { _ = part.style.remove_property("height") }
  }
}

// All that comes before an element in the page's `main`, without what those parts contain.
fn parts_above(element: HTMLElement) -> List<HTMLElement> {
  if element.matches("main") { return [] }
  if element.previous_element_sibling?.as<HTMLElement>() is some(part) {
    return parts_above(part) + [part]
  }

  parts_above(element.parent_element else panic("the picture is in main"))
}

// The picture of the courtyard.
import browser
import ./paint/backdrop
import ./paint/brush { Brush }

pub view Stage() {
  <div class="stage">
    <canvas
      width="1920"
      height="1080"
      aria-hidden="true"
      on.mount={paint_backdrop(element)}
    ></canvas>
  </div>
}

fn paint_backdrop(canvas: HTMLCanvasElement) {
  if Brush.for_canvas(canvas) is some(brush) { backdrop.paint(brush) }
}

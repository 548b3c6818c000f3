// The picture of the courtyard.
import browser
import ./game
import ./paint/backdrop
import ./paint/brush { Brush }
import ./paint/scene
import ./player

pub view Stage() {
  <div class="stage">
    <canvas
      width="1920"
      height="1080"
      aria-hidden="true"
      on.mount={paint_backdrop(element)}
    ></canvas>
    <canvas
      id="courtyard"
      width="1920"
      height="1080"
      role="img"
      aria-label="The courtyard"
      on.mount={await animate(element)}
    ></canvas>
  </div>
}

fn paint_backdrop(canvas: HTMLCanvasElement) {
  if Brush.for_canvas(canvas) is some(brush) { backdrop.paint(brush) }
}

fn animate(canvas: HTMLCanvasElement) {
  brush = Brush.for_canvas(canvas) else return
  loop {
    paint(brush)
    _ = await Window.next_frame()
  }
}

fn paint(brush: Brush) {
  brush.clear()
  scene.paint(brush, game.yard, game.tape, game.this_loop, player.tick)
}

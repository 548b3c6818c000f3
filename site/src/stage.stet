// The picture of the courtyard.
import browser
import ./game
import ./paint/backdrop
import ./paint/brush { Brush }
import ./paint/machinery
import ./paint/masonry
import ./player

pub view Stage() {
  <div class="stage">
    <canvas
      width="1920"
      height="1080"
      aria-hidden="true"
      on.mount={paint_backdrop(element)}
    ></canvas>
    <canvas
      id="courtyard"
      width="1920"
      height="1080"
      role="img"
      aria-label="The courtyard"
      on.mount={await animate(element)}
    ></canvas>
  </div>
}

fn paint_backdrop(canvas: HTMLCanvasElement) {
  if Brush.for_canvas(canvas) is some(brush) { backdrop.paint(brush) }
}

fn animate(canvas: HTMLCanvasElement) {
  brush = Brush.for_canvas(canvas) else return
  loop {
    paint(brush)
    _ = await Window.next_frame()
  }
}

fn paint(brush: Brush) {
  world = game.this_loop.frames[player.tick]
  brush.clear()
  machinery.paint(brush, game.yard, world)
  for fixture in game.yard.fixtures(0, 0) { masonry.paint(brush, fixture) }
}

// The picture of the courtyard. The backdrop has a canvas of its own, behind all that moves.
import browser
import ./following
import ./game
import ./gesture
import ./paint/backdrop
import ./paint/brush { Brush }
import ./paint/echoes
import ./paint/guides
import ./paint/rings
import ./paint/scene
import ./player
import ./steady { hold_still }

pub view Stage() {
  <div class="stage" on.mount={await hold_still(element)}>
    <canvas aria-hidden="true" on.mount={keep_backdrop_painted(element)}></canvas>
    <canvas
      id="courtyard"
      role="img"
      aria-label="The courtyard"
      on.mount={await animate(element)}
      on.pointerdown={gesture.begin(event)}
      on.pointermove={gesture.move(event)}
      on.pointerup={gesture.end(event)}
      on.pointercancel={gesture.give_up()}
    ></canvas>
  </div>
}

fn keep_backdrop_painted(canvas: HTMLCanvasElement) {
  ResizeObserver(_ => if Brush.start_picture(canvas) is some(brush) { backdrop.paint(brush) })
    .observe(canvas)
}

fn animate(canvas: HTMLCanvasElement) {
  loop {
    if Brush.start_picture(canvas) is some(brush) { paint(brush) }
    _ = await Window.next_frame()
  }
}

fn paint(brush: Brush) {
  scene.paint(brush, game.yard, game.tape, game.this_loop, player.tick)
  paint_aids(brush)
  if following.line is some(line) {
    rings.paint(brush, game.yard, game.this_loop.frames[player.tick], line)
  }
}

fn paint_aids(brush: Brush) {
  if player.motion == :rewinding { return echoes.rewind_streaks(brush, player.tick) }

  echoes.ghosts(brush, game.last_loop.frames[player.tick], game.this_loop.frames[player.tick])
  is_aiming = player.motion == :paused and player.tick == game.draft.tick
  if is_aiming and game.forecast is some(forecast) {
    guides.paths_ahead(brush, game.this_loop, player.tick)
    return guides.full_aim(brush, game.next_ball, game.draft, forecast)
  }

  if game.forecast is some(forecast) { guides.resting_aim(brush, game.next_ball, forecast) }
  if game.departure is some(mark) { echoes.departure(brush, mark.contact, player.tick) }
}

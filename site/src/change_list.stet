// What the newest throw changed, and how.
import ./game

pub view ChangeList() {
  if game.loop_number == 0 { return }

  <section class="changes" aria-label="What changed">
    <h2>"What changed"</h2>
    if game.lines.is_empty() {
      <p class="muted">"Ball {game.loop_number} changes nothing else."</p>
    } else {
      <ol>
        for index, line in game.lines key index { <li>{line.text()}</li> }
      </ol>
    }
  </section>
}

// What the newest throw changed, and how.
import ./following
import ./game
import ./rules/causes { Line }
import ./rules/tape { time_text }

pub view ChangeList() {
  if game.loop_number == 0 { return }

  <section class="changes" aria-label="What changed">
    <h2>"What changed"</h2>
    if game.lines.is_empty() {
      <p class="muted">"Ball {game.loop_number} changes nothing else."</p>
    } else {
      <ol>
        for index, line in game.lines key index { <li><LineButton line={line}/></li> }
      </ol>
    }
  </section>
}

view LineButton(line: Line) {
  <button
    class="plain"
    class.in-chain={following.chain.has(line)}
    aria-current={following.line == line}
    on.click={following.choose(line)}
  >
    <span class="time">"{time_text(line.tick)}:"</span>" {line.description()}"
  </button>
}

// The timeline's panel, with the player's buttons and the place where this loop left the last.
import icons { Icon }
import ./game
import ./hiding { BounceSwitch }
import ./lanes { Lanes }
import ./player
import ./rules/tape { time_text }

pub view Timeline() {
  <section class="timeline" aria-label="Timeline">
    <header>
      <PlayerButtons/>
      <h2>"Loop {game.loop_number}"</h2>
      <Counter/>
      <p class="departure" role="status"><Departure/></p>
    </header>
    <BounceSwitch/>
    <Lanes/>
  </section>
}

view PlayerButtons() {
  (label, icon) = if player.motion == :paused {
    ("Play", icons.play)
  } else {
    ("Pause", icons.pause)
  }

  <button class="icon small" aria-label="Rewind" data-tip="Rewind" on.click={player.rewind()}>
    <Icon name={icons.rewind}/>
  </button>
  <button class="icon small" aria-label={label} data-tip={label} on.click={player.toggle()}>
    <Icon name={icon}/>
  </button>
}

view Counter() {
  <span role="timer">{time_text(player.tick)}</span>
}

view Departure() {
  last_loop = "loop {game.loop_number - 1}"

  if game.departure is some(mark) {
    <button class="link" on.click={player.pause_at(mark.contact.tick)}>
      "First departs from {last_loop} at {time_text(mark.contact.tick)}: {mark.contact.description()}"
    </button>
  } else if game.loop_number == 0 {
    "The tape is blank. Each throw that you add makes a new loop."
  } else {
    "Every contact is the same as in {last_loop}."
  }
}

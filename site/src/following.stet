// The line of "What changed" that the player has chosen to follow. It's never saved.
import ./game
import ./player
import ./rules/causes { Line, chain_to }
import ./rules/contact { Thing }

var chosen: Thing? = none

pub live line = game.lines.first_where(it => it.thing == @chosen)
pub live chain = if @chosen is some(thing) { chain_to(thing, game.lines) } else { [] }

task forget_stale_choice {
  restart on game.puzzle, game.tape

  @chosen = none
}

pub fn choose(wanted: Line) {
  @chosen = wanted.thing
  player.pause_at(wanted.tick)
}

pub fn show_all() { @chosen = none }

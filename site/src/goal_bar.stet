// The line above the picture, which gives the goal, and then the good news.
import icons { Icon }
import widgets/toasts
import ./game
import ./player
import ./rules/hint { hint_for }
import ./rules/puzzles { Puzzle, goal }
import ./rules/tape { time_text }

live fed_at = game.this_loop.fed_at()
live is_feeding = @fed_at is some(tick) and player.tick >= tick and player.motion != :rewinding

// The news waits until the player has seen the pigeon get the roll, and then stays.
var has_seen_feeding = false

task watch_for_feeding {
  restart on game.puzzle, game.tape

  @has_seen_feeding = false
  await until @is_feeding
  @has_seen_feeding = true
}

pub view GoalBar() {
  <div class="bar" class.fed={@has_seen_feeding}>
    <div aria-live="polite"><Message is_news={@has_seen_feeding}/></div>
    // The other message keeps its room, so that the news doesn't move the picture.
    if @fed_at is not none {
      <div class="unseen"><Message is_news={not @has_seen_feeding}/></div>
    }
  </div>
}

view Message(is_news: Bool) {
  if is_news and @fed_at is some(tick) {
    <p class="goal">
      <b>"Fed at {time_text(tick)}, with {game.loop_number.with_noun("throw")}. "</b>
      {praise(game.loop_number, game.puzzle.par())}
    </p>
    <Onward/>
  } else {
    <p class="goal">{goal(game.puzzle)}</p>
    <span class="muted">"Par {game.puzzle.par()}"</span>
    <button class="ghost small" disabled={@fed_at is not none} on.click={give_hint()}>
      <Icon name={icons.lightbulb}/>"Hint"
    </button>
  }
}

fn praise(throws: Int, par: Int) -> Text {
  if throws < par { return "What a trick shot! That's under par." }
  if throws == par { "That's par." } else { "It can be done in {par}." }
}

view Onward() {
  if game.progress.next_unsolved(game.puzzle) is some(next) {
    <button class="primary small" on.click={game.visit(next)}>
      "Next courtyard"<Icon name={icons.arrow_right}/>
    </button>
  } else {
    <b>"Every courtyard is solved. Coo!"</b>
  }
}

fn give_hint() {
  match hint_for(game.puzzle, game.tape) {
    some(:add(throw)) => game.set_draft(throw)
    some(:take_back(count)) =>
      toasts.show("Take back {count.with_noun("throw")}, and then ask again.")
    none => {}
  }
}

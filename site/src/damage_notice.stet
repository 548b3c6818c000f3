// The message that says what couldn't be read from the save.
import ./game

pub view DamageNotice() {
  words = game.damage_report else return

  <div class="alert warning" role="alert">
    <p>{words}</p>
    <button class="small" on.click={game.dismiss_damage_report()}>"Dismiss"</button>
  </div>
}

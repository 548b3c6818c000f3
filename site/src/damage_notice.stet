// The message that says what couldn't be read from the save.
import ./saving

pub view DamageNotice() {
  words = saving.damage_report else return

  <div class="alert warning" role="alert">
    <p>{words}</p>
    <button class="small" on.click={saving.dismiss_report()}>"Dismiss"</button>
  </div>
}

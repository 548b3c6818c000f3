// The message that says that a change couldn't be saved.
import ./saving

pub view SaveNotice() {
  if not saving.shows_failure { return }

  <div class="notice" role="alert">
    <p>"Your changes couldn't be saved on this device."</p>
    <button class="link" on.click={saving.dismiss_failure()}>"Dismiss"</button>
  </div>
}

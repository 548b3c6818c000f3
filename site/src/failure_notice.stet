// The notice that a change couldn't be saved. Once it's dismissed, the next failure brings it back.
import ./saving

pub view FailureNotice() {
  var is_dismissed = false

  task come_back {
    restart on saving.failure_count

    @is_dismissed = false
  }

  if saving.has_unsaved_work and not @is_dismissed {
    <div class="notice" role="alert">
      <p>"Your changes couldn't be saved on this device."</p>
      <button class="link" on.click={@is_dismissed = true}>"Dismiss"</button>
    </div>
  }
}

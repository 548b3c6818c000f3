// The notice that the save is damaged. Once it's dismissed, another damaged text brings it back.
import ./rules/salvage { Salvage }
import ./saving

pub view DamageNotice() {
  var is_dismissed = false

  task come_back {
    restart on saving.saved_text

    @is_dismissed = false
  }

  if words_for(saving.salvaged) is some(words) and not @is_dismissed {
    <div class="alert warning" role="alert">
      <p>{words}</p>
      <button class="small" on.click={@is_dismissed = true}>"Dismiss"</button>
    </div>
  }
}

fn words_for(salvaged: Salvage?) -> Text? {
  found = salvaged else return "Your saved progress couldn't be read."
  if found.damaged.is_empty() { return none }

  "Some saved progress couldn't be read: {found.damaged.map(puzzle => puzzle.title).join(", ")}."
}

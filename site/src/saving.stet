// The progress that's kept in the browser, and what becomes of it if its text is damaged.
import storage
import ./rules/progress { Progress, read_whole }
import ./rules/salvage { report, salvage }

const blank_save = `{}`

// This slot refuses a text that has any damage, and so copies it to "progress.unread" before it
// saves over it. The second one only reads the text, for the sake of its sound parts.
live saved = storage.slot("progress", Progress(), from_text: read_whole)

live saved_text = storage.slot(
  "progress",
  Text(blank_save),
  from_text: verbatim,
  on.outside_change: @is_report_dismissed = false,
)

live salvaged = salvage(@saved_text.value)

// After a save that failed, the slot has newer progress than the text does.
live needs_salvage = @saved.is_unreadable and not @saved.has_failed

pub live progress = if @needs_salvage and @salvaged is some(found) {
  found.progress
} else {
  @saved.value
}

var is_report_dismissed = false

pub live damage_report = if @is_report_dismissed { none } else { report(@salvaged) }

pub fn dismiss_report() { @is_report_dismissed = true }

// Changes the newest progress that can be read, and saves it.
pub fn change<R: Owned>(make_change: pure fn(edit Progress) -> R) -> R {
  @saved.read_again()
  @saved_text.read_again()
  if @needs_salvage {
    // The damaged text stays until there's something new to save.
    var changed = copy @progress
    outcome = make_change(edit changed)
    if changed == @progress { return outcome }
    @saved.set(@progress)
  }

  @saved.change(make_change)
}

fn verbatim(text: Str) -> Text? { Text(text) }

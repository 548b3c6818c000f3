// What's kept in the browser, and what becomes of it if its text is damaged or a save fails.
import storage
import ./rules/backlog { Backlog }
import ./rules/progress { Progress, read_whole }
import ./rules/puzzles { Puzzle }
import ./rules/salvage { salvage }

const blank_save = `{}`

// This slot refuses a text that has any damage, and so copies it to "progress.unread" before it
// saves over it. The second one only reads, so it has the text as it really is, even if that's
// damaged or a save has failed.
live saved = storage.slot("progress", Progress(), from_text: read_whole, shows_notice: false)

live text_slot = storage.slot(
  "progress",
  Text(blank_save),
  from_text: verbatim,
  on.outside_change: take_new_text(),
)

// Each browser tab remembers its own courtyard.
live last_visited = storage.slot("courtyard", "", area: :tab, shows_notice: false)

var backlog: Backlog? = none

pub live saved_text = @text_slot.value
pub live salvaged = salvage(@saved_text)

// If the text stops being a save at all, the tab goes on from what it last read.
live stored = read_whole(@saved_text) else @salvaged?.progress else @backlog?.base else @saved.value

pub live progress = if @backlog is some(waiting) { waiting.merged_into(@stored) } else { @stored }
pub live puzzle = Puzzle.from_name(@last_visited.value) else Puzzle.pillar

pub live has_unsaved_work = @backlog is not none or @last_visited.has_failed

// This goes up with each change of a tape or of courtyard that can't be saved.
pub var failure_count = 0

pub fn set_puzzle(chosen: Puzzle) {
  @last_visited.set(chosen.name)
  if @last_visited.has_failed { @failure_count += 1 }
}

// Changes the newest progress that can be read, and saves it with whatever was waiting.
pub fn change<R: Owned>(make_change: pure fn(edit Progress) -> R) -> R {
  @text_slot.read_again()
  var changed = copy @progress
  outcome = make_change(edit changed)

  // A damaged text stays until there's something new to save.
  if changed != @progress { save(changed) }
  outcome
}

fn save(changed: Progress) {
  base = copy @stored

  // The slot skips a value that it already has, even if the text has been damaged since.
  @saved.read_again()
  if @saved.is_unreadable { @saved.set(base) }
  @saved.set(changed)

  @text_slot.read_again()
  if read_whole(@saved_text) == changed {
    @backlog = none
    if @last_visited.has_failed { @last_visited.set(@puzzle.name) }
  } else {
    @backlog = Backlog { base, unsaved: changed }
  }

  if @has_unsaved_work { @failure_count += 1 }
}

fn take_new_text() {
  // A tape that has lost to another tab's mustn't come back if that tab undoes its change.
  if @backlog is not none { @backlog = Backlog { base: @stored, unsaved: @progress } }
}

fn verbatim(text: Str) -> Text? { Text(text) }

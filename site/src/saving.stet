// What's kept in the browser. The saved text is the truth, and `saved` is what can be read from it.
// The game is played on `progress`, which adds whatever this tab has been unable to save.
import json
import storage
import ./rules/backlog { Backlog }
import ./rules/progress { Progress, read_whole }
import ./rules/puzzles { Puzzle }
import ./rules/salvage { salvage }

const storage_key = "progress"

// The slot only reads, so it has the text as it really is, even if that's damaged or a save has
// failed. `write` does the saving.
live slot =
  storage.slot(storage_key, Text(`{}`), from_text: verbatim, on.outside_change: take_new_text())

pub live saved_text = @slot.value
live whole = read_whole(@saved_text)
pub live salvaged = salvage(@saved_text)

var backlog: Backlog? = none

// The latest save that this tab has seen with no damage.
var last_whole = @whole else Progress()

live saved = match (@whole, @salvaged) {
  (some(all), _) => all
  (none, some(found)) => found.progress

  // The text isn't a save at all, so the tab goes on from what it had.
  (none, none) => @backlog?.base else @last_whole
}

pub live progress = if @backlog is some(waiting) { waiting.merged_into(@saved) } else { @saved }

// Each browser tab remembers its own courtyard.
live last_visited = storage.slot("courtyard", "", area: :tab, shows_notice: false)
pub live puzzle = Puzzle.from_name(@last_visited.value) else Puzzle.pillar

// This goes up with each change of a tape or of courtyard that can't be saved.
pub var failure_count = 0
pub live has_unsaved_work = @backlog is not none or @last_visited.has_failed

pub fn set_puzzle(chosen: Puzzle) {
  @last_visited.set(chosen.name)
  if @last_visited.has_failed { @failure_count += 1 }
}

// Changes the newest progress that can be read, and saves it with whatever was waiting.
pub fn change<R: Owned>(make_change: pure fn(edit Progress) -> R) -> R {
  @slot.read_again()
  var changed = copy @progress
  outcome = make_change(edit changed)

  // A damaged text stays until there's something new to save.
  if changed != @progress { save(changed) }
  outcome
}

fn save(changed: Progress) {
  if write(changed) {
    @backlog = none
    if @last_visited.has_failed { @last_visited.set(@puzzle.name) }
  } else {
    @backlog = Backlog { base: @saved, unsaved: changed }
  }

  if @has_unsaved_work { @failure_count += 1 }
}

// Says whether the text now holds this progress. It may have already, even if there's no room.
fn write(changed: Progress) -> Bool {
  if @whole is none and not keep_copy(@saved_text) { return false }

  _ = Storage.set(:local, storage_key, json.encode(changed))
  @slot.read_again()
  @whole == changed
}

// Keeps a damaged text as "progress.unread", or if another is there, as "progress.unread.2", and so
// on. Returns false if there's no room.
fn keep_copy(damaged: Str) -> Bool {
  var name = "{storage_key}.unread", number = 1
  while Storage.get(:local, name) is some(earlier) {
    if earlier == damaged { return true }
    number += 1
    name = "{storage_key}.unread.{number}"
  }

  Storage.set(:local, name, damaged)
}

fn take_new_text() {
  if @whole is some(all) { @last_whole = all }

  // A tape that has lost to another tab's mustn't come back if that tab undoes its change.
  if @backlog is not none { @backlog = Backlog { base: @saved, unsaved: @progress } }
}

fn verbatim(text: Str) -> Text? { Text(text) }

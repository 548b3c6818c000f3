// The state of the game: which courtyard is showing, what's on its tape, and the throw that's being
// aimed. A loop is never stored, so it can't get out of step with the tape.
import storage
import ./player
import ./rules/aim { preview }
import ./rules/progress { Progress, read_whole }
import ./rules/puzzles { Puzzle }
import ./rules/recording { record }
import ./rules/salvage { report, salvage }
import ./rules/tape { Tape, Throw, Tick, ticks_per_second }
import ./rules/timeline

const first_draft = Throw(30, 35, 40)

// This slot refuses a text that has any damage, and so copies it to "progress.unread" before it
// saves over it. The second one only reads that text, for the sake of its sound parts.
live saved = storage.slot("progress", Progress(), from_text: read_whole)

live saved_text =
  storage.slot("progress", "", from_text: verbatim, on.outside_change: @is_report_dismissed = false)

live salvaged = salvage(@saved_text.value)

// Each browser tab remembers its own courtyard.
live last_visited = storage.slot("courtyard", "", area: :tab)

// After a save that failed, the slot has newer progress than the text does.
live sound_parts = if @saved.is_unreadable and not @saved.has_failed {
  @salvaged?.progress
} else {
  none
}

pub live progress = @sound_parts else @saved.value
pub live puzzle = Puzzle.from_name(@last_visited.value) else Puzzle.pillar
pub live tape = @progress.tape(@puzzle)

var is_report_dismissed = false

pub live damage_report = if @is_report_dismissed or @saved_text.found is none {
  none
} else {
  report(@salvaged)
}

// The next throw. It has no effect on the courtyard until it's added.
pub var draft = first_draft

pub live yard = @puzzle.courtyard()
pub live this_loop = record(@yard, @tape)
pub live last_loop = record(@yard, @tape.previous())
pub live marks = timeline.marks(@last_loop.contacts, @this_loop.contacts)
pub live departure = timeline.first_departure(@last_loop.contacts, @this_loop.contacts)
pub live forecast = preview(@yard, @tape, @this_loop, @draft)

// Loop 0 has no throws, and ball 3 is the one that loop 3 added.
pub live loop_number = @tape.throws.size
pub live next_ball = @loop_number + 1

pub fn dismiss_damage_report() { @is_report_dismissed = true }

pub fn visit(chosen: Puzzle) {
  if chosen == @puzzle { return }
  @last_visited.set(chosen.name)
  @draft = first_draft
  player.rewind()
}

// The tape stops at the throw's moment, to show what the ball would be thrown into.
pub fn set_draft(throw: Throw) {
  if @tape.is_full() { return }
  @draft = throw
  player.pause_at(throw.tick)
}

// All that a press can change before it's over. It may yet be given up, or turn out to be the start
// of a swipe that scrolls the page.
pub type Bookmark { draft: Throw, tick: Tick, motion: player.Motion }

pub fn bookmark() -> Bookmark {
  Bookmark { draft: @draft, tick: player.tick, motion: player.motion }
}

pub fn return_to(place: Bookmark) {
  @draft = place.draft
  player.resume_at(place.tick, place.motion)
}

pub fn add_draft() {
  (here, throw) = (@puzzle, @draft)
  if not change_progress(it => it.add(here, throw)) { return }

  // Two balls that left together would only hit each other.
  @draft = @draft.nudged(ticks: ticks_per_second)
  player.rewind()
}

// The throw becomes the draft again, so that a near miss only needs a nudge.
pub fn take_back() {
  here = @puzzle
  @draft = change_progress(it => it.take_back(here)) else return
  player.rewind()
}

// Returns false if another tab has changed the tape since the player agreed to lose it.
pub fn erase(agreed: Tape) -> Bool {
  here = @puzzle
  if not change_progress(it => it.erase(here, agreed)) { return false }

  @draft = first_draft
  player.rewind()
  true
}

// Changes the newest progress that can be read, and saves it if that made a difference.
fn change_progress<R: Owned>(make_change: pure fn(edit Progress) -> R) -> R {
  @saved.read_again()
  @saved_text.read_again()
  if @sound_parts is some(sound_parts) {
    // The damaged text stays until there's something new to save.
    var changed = copy sound_parts
    outcome = make_change(edit changed)
    if changed == sound_parts { return outcome }
    @saved.set(sound_parts)
  }

  @saved.change(make_change)
}

fn verbatim(text: Str) -> Text? { Text(text) }

// A press on the picture, a lane or a dial. It changes the dials and the playhead at once, but it
// may yet be given up, or turn out to be the start of a swipe that scrolls the page.
import ./game
import ./player
import ./rules/tape { Throw, Tick }

// All that a press can change before it's over.
data Bookmark { draft: Throw, tick: Tick, motion: player.Motion }

// Each thing that can be pressed has its own, since fingers may be on several at once.
pub helper undoable_press() {
  var before: Bookmark? = none

  pub live is_held = @before is not none

  pub fn begin() {
    @before = Bookmark { draft: game.draft, tick: player.tick, motion: player.motion }
  }

  // What it changed stays.
  pub fn end() { @before = none }

  // Puts the dials and the player back as they were.
  pub fn give_up() {
    place = @before.take() else return
    game.restore_draft(place.draft)
    player.resume_at(place.tick, place.motion)
  }
}

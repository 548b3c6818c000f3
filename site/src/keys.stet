// The keyboard. Its shortcuts are letters, which leaves the arrows, Space and Enter to whichever
// control has the focus.
import widgets/shortcuts { Command }
import ./game
import ./gesture
import ./player

pub type Action =
  | raise
  | lower
  | harder
  | softer
  | later
  | earlier
  | add
  | take_back
  | step_back
  | step_forward
  | play
  | rewind
  | cancel

pub const commands: List<Command<Action>> = [
  Command { id: :raise, label: "Aim higher", keys: "w" },
  Command { id: :lower, label: "Aim lower", keys: "s" },
  Command { id: :softer, label: "Throw softer", keys: "a" },
  Command { id: :harder, label: "Throw harder", keys: "d" },
  Command { id: :earlier, label: "Throw earlier", keys: "q" },
  Command { id: :later, label: "Throw later", keys: "e" },
  Command { id: :add, label: "Add the throw", keys: "t" },
  Command { id: :take_back, label: "Take back the newest", keys: "z" },
  Command { id: :step_back, label: "Step back", keys: "b" },
  Command { id: :step_forward, label: "Step forward", keys: "f" },
  Command { id: :play, label: "Play or pause", keys: "p" },
  Command { id: :rewind, label: "Rewind", keys: "r" },
  Command { id: :cancel, label: "Give up a drag", keys: "escape" },
]

var listener = shortcuts.Listener()

pub fn press(event: KeyEvent) {
  chosen = @listener.press(event, commands) else return
  match chosen {
    :raise => game.set_draft(game.draft.nudged(degrees: 1))
    :lower => game.set_draft(game.draft.nudged(degrees: -1))
    :harder => game.set_draft(game.draft.nudged(percent: 1))
    :softer => game.set_draft(game.draft.nudged(percent: -1))
    :later => game.set_draft(game.draft.nudged(ticks: 1))
    :earlier => game.set_draft(game.draft.nudged(ticks: -1))
    :step_back => player.pause_at(player.tick - 1)
    :step_forward => player.pause_at(player.tick + 1)

    // A key that's held down keeps nudging, but mustn't fill the tape or empty it.
    _ if event.repeat => {}
    :add => game.add_draft()
    :take_back => game.take_back()
    :play => player.toggle()
    :rewind => player.rewind()
    :cancel => gesture.give_up()
  }
}

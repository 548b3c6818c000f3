// The panel where the next throw is set, added and taken back.
import icons { Icon }
import widgets/dialog
import widgets/toasts
import ./colors { color_of }
import ./double_click { OnceButton }
import ./game
import ./press { undoable_press }
import ./rules/tape { Throw, full_strength, last_tick, least_strength, steepest_angle, time_text }

pub view Controls() {
  <section class="controls" aria-label="Next throw" style.--ball={color_of(:ball(game.next_ball))}>
    if game.tape.is_full() {
      <h2>"The tape is full"</h2>
    } else {
      <h2><span class="ball">"{game.next_ball}"</span>"Next throw"</h2>
    }
    // A full tape's dials are hidden but keep their room, so that the buttons don't move.
    <div class="dials" class.full={game.tape.is_full()}>
      <Dials/>
      if game.tape.is_full() {
        <p>"It holds {tape.max_throws} throws. Take one back to try something else."</p>
      }
    </div>
    <div class="buttons">
      <OnceButton class="primary" disabled={game.tape.is_full()} on.press={game.add_draft()}>
        <Icon name={icons.plus}/>"Add throw"
      </OnceButton>
      <OnceButton disabled={game.loop_number == 0} on.press={game.take_back()}>
        <Icon name={icons.undo_2}/>"Take back"
      </OnceButton>
      <button
        class="icon"
        aria-label="Erase the tape"
        data-tip="Erase the tape"
        disabled={game.loop_number == 0}
        on.click={ask_to_erase()}
      >
        <Icon name={icons.eraser}/>
      </button>
    </div>
  </section>
}

action ask_to_erase() {
  skip if running

  shown = copy game.tape
  detail = "This removes {shown.throws.size.with_noun("throw")}. The other courtyards keep theirs."
  is_agreed =
    await dialog.confirm("Erase this tape?", detail: detail, accept: "Erase", is_destructive: true)
  if is_agreed and not game.erase(shown) {
    toasts.show("The tape was changed in another tab, so it wasn't erased.")
  }
}

view Dials() {
  draft = game.draft

  <Dial
    name="Moment"
    reading={time_text(draft.tick)}
    setting={draft.tick}
    low={0}
    high={last_tick}
    on.turn={game.set_draft(Throw { ..game.draft, tick: value })}
  />
  <Dial
    name="Angle"
    reading="{draft.angle}°"
    setting={draft.angle}
    low={-steepest_angle}
    high={steepest_angle}
    on.turn={game.set_draft(Throw { ..game.draft, angle: value })}
  />
  <Dial
    name="Strength"
    reading="{draft.strength}%"
    setting={draft.strength}
    low={least_strength}
    high={full_strength}
    on.turn={game.set_draft(Throw { ..game.draft, strength: value })}
  />
}

// A slider, with a button on each side for single steps.
view Dial(name: Str, reading: Str, setting: Int, low: Int, high: Int, on.turn: Int) {
  live press = undoable_press()

  <div class="dial">
    <span>{name}</span>
    <button
      class="ghost icon small"
      aria-label="{name} down"
      on.click={on.turn(max(setting - 1, low))}
    >
      <Icon name={icons.minus}/>
    </button>
    <input
      type="range"
      aria-label={name}
      aria-valuetext={reading}
      min={low}
      max={high}
      value={setting}
      on.input={on.turn(value)}
      on.pointerdown={@press.begin()}
      on.pointercancel={@press.give_up()}
    />
    <button
      class="ghost icon small"
      aria-label="{name} up"
      on.click={on.turn(min(setting + 1, high))}
    >
      <Icon name={icons.plus}/>
    </button>
    <span class="reading">{reading}</span>
  </div>
}

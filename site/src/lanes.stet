// The timeline's lanes. The roll and each ball have one, with a mark for each of their contacts.
// The gate, the fountain and the pigeon have bars instead.
import icons { Icon }
import ./colors { color_of }
import ./game
import ./hiding
import ./player
import ./press { undoable_press }
import ./rules/bars { Bar }
import ./rules/contact { Prop, Thing }
import ./rules/machines { gate_ticks }
import ./rules/marks { Mark }
import ./rules/tape { Throw, Tick, last_tick, loop_ticks, ticks_per_second, time_text }

fn percent(tick: Int) -> F64 { F64(tick) * 100 / F64(loop_ticks) }

pub view Lanes() {
  <div class="lanes">
    <Ruler/>
    if game.yard.gate is not none { <BarLane prop={:gate} name="Gate"/> }
    if game.yard.fountain is not none { <BarLane prop={:fountain} name="Fountain"/> }
    <BarLane prop={:pigeon} name="Pigeon"/>
    <Lane thing={:roll} name="Roll" throw={none}/>
    for index, throw in game.tape.throws key index {
      <Lane thing={:ball(index + 1)} name="Ball {index + 1}" throw={throw}/>
    }
    if not game.tape.is_full() { <NextLane/> }
    <div class="overlay">
      if game.departure is some(mark) { <Flag mark={mark}/> }
      <Playhead/>
    </div>
  </div>
}

view Ruler() {
  <div class="lane ruler">
    <span></span>
    <Track on.pick={player.pause_at(value)}>
      for second in 0..loop_ticks / ticks_per_second { <span>"{second} s"</span> }
    </Track>
  </div>
}

view Lane(thing: Thing, name: Str, throw: Throw?) {
  <div class="lane" role="group" aria-label={name} style.--color={color_of(thing)}>
    <span class="name">
      <b>{name}</b>
      if throw is some(made) { <span class="throw">{made.summary()}</span> }
    </span>
    <Track on.pick={player.pause_at(value)}>
      if throw is some(made) {
        <span class="flight" style.left="{percent(made.tick)}%"></span>
      }
      for index, mark in hiding.marks key index {
        if mark.contact.involves(thing) { <ContactMark mark={mark}/> }
      }
    </Track>
  </div>
}

view BarLane(prop: Prop, name: Str) {
  own = game.bars.filter(bar => bar.activity.prop == prop)

  <div
    class="lane lane-{prop.name}"
    class.two-rows={own.any(bar => bar.is_outline) and own.any(bar => not bar.is_outline)}
    role="group"
    aria-label={name}
  >
    <span class="name"><b>{name}</b></span>
    <Track on.pick={player.pause_at(value)}>
      for index, bar in own key index { <ActivityBar bar={bar}/> }
    </Track>
  </div>
}

view ActivityBar(bar: Bar) {
  levels = bar.stretch.levels

  <span
    class="stretch stretch-{bar.activity.name}"
    class.outline={bar.is_outline}
    role="img"
    aria-label={bar.text()}
    data-tip={bar.text()}
    style.left="{percent(bar.stretch.start)}%"
    style.width="{percent(levels.size)}%"
  >
    if bar.activity == :open {
      <svg viewBox="0 0 {levels.size} {gate_ticks}" preserveAspectRatio="none" aria-hidden="true">
        <polygon points={skyline(levels)}/>
      </svg>
    }
  </span>
}

// The corners of a shape that's as high as the gate is at each tick.
fn skyline(lifts: [Int]) -> Text {
  var corners = "0,{gate_ticks}"
  for index, lift in lifts {
    corners.add(" {index},{gate_ticks - lift} {index + 1},{gate_ticks - lift}")
  }

  "{corners} {lifts.size},{gate_ticks}"
}

view NextLane() {
  <div class="lane next" style.--color={color_of(:ball(game.next_ball))}>
    <span class="name"><b>"Ball {game.next_ball}"</b><span>"drag it to its moment"</span></span>
    <Track on.pick={game.set_draft(Throw { ..game.draft, tick: value })}>
      <span class="cue" style.left="{percent(game.draft.tick)}%">"{game.next_ball}"</span>
    </Track>
  </div>
}

// A strip that's ten seconds long, and picks the tick under a pointer that presses or drags on it.
view Track(children: view(), on.pick: Tick) {
  live press = undoable_press()

  fn pick(event: PointerEvent) {
    if @press.is_held {
      on.pick((event.x / event.width * F64(loop_ticks)).round().to_int_clamped(0, last_tick))
    }
  }

  <div
    class="track"
    on.pointerdown={
      if event.button == 0 { @press.begin() } else { @press.end() }
      pick(event)
    }
    on.pointermove={pick(event)}
    on.pointerup={@press.end()}
    on.pointercancel={@press.give_up()}
  >
    children()
  </div>
}

view ContactMark(mark: Mark) {
  words = "{time_text(mark.contact.tick)}: {mark.contact.description()} ({mark.change.label})"

  <span
    class="mark mark-{mark.change.name}"
    class.feeding={mark.contact.is_feeding()}
    role="img"
    aria-label={words}
    data-tip={words}
    style.left="{percent(mark.contact.tick)}%"
    on.pointerdown={event.stop_propagation()}
    on.pointerup={player.pause_at(mark.contact.tick)}
  >
    if mark.change == :spoiled {
      <Icon name={icons.x}/>
    } else if mark.contact.is_feeding() {
      <Icon name={icons.bird}/>
    }
  </span>
}

view Flag(mark: Mark) {
  <div
    class="flag"
    class.late={mark.contact.tick > loop_ticks / 2}
    style.left="{percent(mark.contact.tick)}%"
  >
    <span>{mark.contact.description()}</span>
  </div>
}

view Playhead() {
  <div class="playhead" style.left="{percent(player.tick)}%"></div>
}

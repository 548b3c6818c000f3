// The stretches of a loop in which the gate, the fountain or the pigeon is doing something.
import ./contact { Prop, capitalized }
import ./courtyard { Courtyard }
import ./recording { Recording }
import ./tape { loop_ticks, time_text }
import ./world { World }

pub table Activity | prop: Prop {
  open             | :gate
  on               | :fountain
  startled         | :pigeon
  fed              | :pigeon
}

// `levels` has what each tick leaves, from the tick `start` on. The gate's level is its lift, and
// any other is 1.
pub data Stretch { start: Int, levels: List<Int> }

// The first tick after it.
pub fn Stretch.end(self) -> Int { @start + @levels.size }

// An outline is a stretch of the last loop that this loop doesn't have exactly.
pub data Bar { activity: Activity, stretch: Stretch, is_outline: Bool }

pub fn Bar.text(self) -> Text {
  until = if @stretch.end() == loop_ticks { "the end" } else { time_text(@stretch.end()) }
  subject = capitalized(@activity.prop.label)
  words = "{subject} is {@activity.name} from {time_text(@stretch.start)} to {until}"
  if @is_outline { "{words} (last loop)" } else { words }
}

pub fn bars_for(yard: Courtyard, before: Recording, now: Recording) -> List<Bar> {
  Activity.all.flat_map(
    activity => compare(
      activity,
      stretches(levels(activity, yard, before)),
      stretches(levels(activity, yard, now)),
    )
  )
}

fn compare(activity: Activity, before: [Stretch], now: [Stretch]) -> List<Bar> {
  claim every bar: Bar {
    result.has(bar)
      == (bar.activity == activity
        and if bar.is_outline {
          before.has(bar.stretch) and not now.has(bar.stretch)
        } else {
          now.has(bar.stretch)
        })
  }

  gone = before.filter(stretch => not now.has(stretch))
  now.map(stretch => Bar { activity, stretch, is_outline: false })
    + gone.map(stretch => Bar { activity, stretch, is_outline: true })
}

fn levels(activity: Activity, yard: Courtyard, recording: Recording) -> List<Int> {
  List.filled_by(loop_ticks, tick => level(activity, yard, recording.after(tick)))
}

fn level(activity: Activity, yard: Courtyard, world: World) -> Int {
  match activity {
    :open => world.gate_lift
    :on if world.is_fountain_on(yard) => 1
    :startled if world.pigeon is :startled(_) => 1
    :fed if world.pigeon is :fed(_) => 1
    else => 0
  }
}

// Each run of ticks whose levels aren't 0.
fn stretches(all: [Int]) -> List<Stretch> {
  claim every stretch in result { is_whole_run(stretch, all) }
  claim every at, height in all {
    result.count(it => it.start <= at < it.start + it.levels.size)
      == if height == 0 { 0 } else { 1 }
  }

  var found = List<Stretch>(), start = 0
  for tick in 0..=all.size {
    invariant 0 <= start <= tick and every at in start..tick { at < all.size and all[at] != 0 }
    invariant every at: Int {
      found.count(it => it.start <= at < it.start + it.levels.size)
        == if 0 <= at < min(start, all.size) and all[at] != 0 { 1 } else { 0 }
    }

    if tick < all.size and all[tick] != 0 { continue }
    if start < tick { found.push(Stretch { start, levels: all[start..tick] }) }
    start = tick + 1
  }

  found
}

// It has just what those ticks have, and couldn't be any longer.
spec fn is_whole_run(stretch: Stretch, all: [Int]) -> Bool {
  (start, end) = (stretch.start, stretch.start + stretch.levels.size)
  0 <= start < end <= all.size
    and stretch.levels == all[start..end]
    and (start == 0 or all[start - 1] == 0)
    and (end == all.size or all[end] == 0)
}

// The tape player, which keeps track of the moment that's showing.
import ./rules/tape { Tick, last_tick, ticks_per_second }

pub type Motion = playing | paused | rewinding

const rewind_speed = 16.0

pub var motion = Motion.playing

// This is in ticks. It keeps the fraction, since screens run at different rates.
var position = 0.0

pub live tick: Tick = @position.to_int_clamped(0, last_tick)

pub fn toggle() {
  @motion = if @motion == :paused { :playing } else { :paused }
}

pub fn pause_at(moment: Int) {
  @motion = :paused
  @position = F64(moment.clamp(0, last_tick))
}

pub fn resume_at(moment: Tick, earlier_motion: Motion) {
  pause_at(moment)
  @motion = earlier_motion
}

// Winds back to the start, and plays from there.
pub fn rewind() {
  @motion = :rewinding
  if Window.matches_media("(prefers-reduced-motion: reduce)") { wind_back(@position) }
}

task run {
  run while @motion != :paused

  var last_frame = await Window.next_frame()
  loop {
    now = await Window.next_frame()

    // A hidden tab gets no frames, so a long gap counts as a short one.
    ticks = min(now - last_frame, 250.0) / 1000.0 * F64(ticks_per_second)
    last_frame = now
    if @motion == :rewinding { wind_back(ticks * rewind_speed) } else { play(ticks) }
  }
}

// However far apart the frames are, one of them shows the last tick, since it may feed the pigeon.
fn play(ticks: F64) {
  if @tick == last_tick { return rewind() }
  @position = min(@position + ticks, F64(last_tick))
}

fn wind_back(ticks: F64) {
  @position = max(@position - ticks, 0.0)
  if @position == 0.0 { @motion = :playing }
}

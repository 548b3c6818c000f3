// Each contact makes a note, and each ball has its own pitch, so a tape builds up into a tune.
import browser
import icons { Icon }
import ./game
import ./player
import ./rules/contact { Contact }

data Note { hertz: F64, seconds: F64, loudness: F64 = 0.2, delay: F64 = 0.0 }

// The roll's pitch and then the balls', on a pentatonic scale, so that no two clash.
const pitches = [196.0, 261.6, 329.6, 392.0, 440.0, 523.3, 587.3, 659.3, 784.0]

var is_on = false

// A browser allows sound only after a click, so this is made when the sound is first turned on.
var audio: AudioContext? = none

pub view SoundSwitch() {
  <button class="ghost small" aria-pressed={@is_on} on.click={toggle()}>
    <Icon name={if @is_on { icons.volume_2 } else { icons.volume_x }}/>"Sound"
  </button>
}

fn toggle() {
  if @audio is none and window.supports("AudioContext") { @audio = AudioContext() }
  @is_on = not @is_on
}

task follow_tape {
  run while @is_on and player.motion == :playing

  context = @audio else return
  loop {
    from = copy player.tick
    _ = await Window.next_frame()
    for contact in game.this_loop.contacts {
      if not (from <= contact.tick < player.tick) { continue }
      for note in notes_for(contact) { play(context, note) }
    }
  }
}

fn notes_for(contact: Contact) -> List<Note> {
  if contact.is_feeding() {
    return List.filled_by(4, i => Note {
      hertz: pitches[5 + i],
      seconds: 0.6,
      delay: F64(i) * 0.09,
    })
  }

  if contact.other == :prop(:bell) {
    return [Note { hertz: 880, seconds: 2 }, Note { hertz: 2110, seconds: 0.9, loudness: 0.06 }]
  }

  voice = if contact.mover is :ball(number) { number } else { 0 }
  [
    Note {
      hertz: pitches[voice],
      seconds: 0.25,
      loudness: (F64(contact.speed) / 2500).clamp(0.02, 0.25),
    },
  ]
}

fn play(context: AudioContext, note: Note) {
  start = context.current_time + note.delay
  tone = OscillatorNode(context, frequency: note.hertz, type: :triangle)
  volume = GainNode(context)
  volume.gain.set_value_at_time(note.loudness, start)
  volume.gain.exponential_ramp_to_value_at_time(0.001, start + note.seconds)
  tone.connect(volume)
  volume.connect(context.destination)
  tone.start(start)
  tone.stop(start + note.seconds)
}

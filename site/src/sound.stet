// Plays the tune, and has the button that mutes it.
import browser
import icons { Icon }
import storage
import ./play
import ./tune { Note }

const middle_c = 261.63
const ring_seconds = 0.9

live is_muted = storage.slot("is_muted", false)

var audio: AudioContext? = none
var heard = play.turbines

// A browser only allows sound to be started by a click, which Enter on a button counts as.
pub fn unlock() {
  if @audio is none and window.supports("AudioContext") { @audio = AudioContext() }
}

task sound_swings {
  restart on play.turbines

  if play.replay is not none { ring(tune.for_swings(@heard, play.turbines)) }
  @heard = play.turbines
}

task sound_ending {
  restart on play.status

  ring(tune.for_ending(play.status))
}

fn ring(notes: [Note]) {
  context = @audio else return
  if @is_muted.value { return }
  for note in notes {
    start = context.current_time + note.delay
    tone = OscillatorNode(
      context,
      frequency: middle_c * (F64(note.pitch) / 12.0).exp2(),
      type: :triangle,
    )
    volume = GainNode(context, gain: 0.0)
    volume.gain.set_value_at_time(0.0, start)
    volume.gain.linear_ramp_to_value_at_time(0.09, start + 0.008)
    volume.gain.exponential_ramp_to_value_at_time(0.001, start + ring_seconds)
    tone.connect(volume)
    volume.connect(context.destination)
    tone.start(start)
    tone.stop(start + ring_seconds)
  }
}

pub view MuteButton() {
  <button
    aria-label="Mute"
    aria-pressed={@is_muted.value}
    on.click={@is_muted.set(not @is_muted.value)}
  >
    <Icon name={if @is_muted.value { icons.volume_x } else { icons.volume_2 }}/>
  </button>
}

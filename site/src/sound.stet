// Each hook that lets go makes one tick, so an avalanche crackles.
import browser
import ./rules/play { Snap }

const tick_length = 0.02

// The ticks go through a port, so that a test can count them. `start` is by the audio clock.
pub port Speaker {
  tick(start: F64, force: F64)
}

pub var is_on = true
var audio: AudioContext? = none

pub fn toggle() { @is_on = not @is_on }

// A browser allows sound only once the player has done something, so the page's handlers call this.
// A touch doesn't count until the finger lifts.
pub action wake() {
  restart if running

  if @audio is none and window.supports("AudioContext") { @audio = AudioContext() }
  context = @audio else return
  await context.resume() catch _ { @is_on = false }
}

pub fn crackle(snaps: [Snap], rate: F64) {
  claim if not old @is_on { Speaker.tick never called }

  context = @audio else return
  if not @is_on or context.state != :running { return }
  for snap in snaps {
    Speaker.tick(context.current_time + snap.delay / rate, snap.force)
  }
}

pub data WebAudio {}

pub WebAudio is Speaker {
  fn tick(self, start: F64, force: F64) {
    context = sound.audio else panic("there are no ticks until the sound has woken")
    play_tick(context, start, force)
  }
}

// A fiber that was stretched further snaps back louder and lower.
fn play_tick(context: AudioContext, start: F64, force: F64) {
  end = start + tick_length
  tone = OscillatorNode(context, type: :triangle)
  tone.frequency.set_value_at_time(5200.0 - 2600.0 * force + F64(Random.below(900)), start)
  tone.frequency.exponential_ramp_to_value_at_time(500.0, end)
  volume = GainNode(context)
  volume.gain.set_value_at_time(0.04 + 0.16 * force, start)
  volume.gain.exponential_ramp_to_value_at_time(0.0005, end)
  tone.connect(volume)
  volume.connect(context.destination)
  tone.start(start)
  tone.stop(end)
}

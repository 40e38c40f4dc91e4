// The sounds of the wind and the grain, which are both made from noise.
import browser
import random
import ./rules/world { World }

const sample_rate = 44_100

data Mixer { context: AudioContext, wind: GainNode, grain: GainNode }

pub var is_on = false

// A browser allows sound only after a press, so this is made when sound is first turned on.
var mixer: Mixer? = none

pub fn toggle() {
  if @mixer is none and window.supports("AudioContext") {
    context = AudioContext()
    @mixer = Mixer {
      context,
      wind: voice(context, 1.0, 330.0),
      grain: voice(context, 0.03, 3800.0),
    }
  }

  @is_on = not @is_on and @mixer is not none
}

// Call this on every frame.
pub fn follow(world: World) {
  voices = @mixer else return
  if not @is_on { return }
  now = voices.context.current_time
  swell(voices.wind, world.air.wind / 3000.0, now)
  swell(voices.grain, rustle(world), now)
}

// How loud the heap is, from 0 to 1. A handful is quieter than a full tray.
fn rustle(world: World) -> F64 {
  fullness = min(F64(world.count(:tray).total()) / 300.0, 1.0)
  ((world.heap.stir - 1.0) / 25.0).clamp(0.0, 1.0) * fullness
}

// The sound dies away unless it's renewed, so a hidden tab falls silent.
fn swell(volume: GainNode, level: F64, now: F64) {
  volume.gain.cancel_scheduled_values(now)
  volume.gain.set_target_at_time(level, now, 0.03)
  volume.gain.set_target_at_time(0, now + 0.2, 0.05)
}

// Starts a loop of noise, turned right down. It's a hiss if `density` is 1, and a patter if that's
// low.
fn voice(context: AudioContext, density: F64, pitch: F64) -> GainNode {
  source = AudioBufferSourceNode(context, buffer: noise(density), loop_value: true)
  filter = BiquadFilterNode(context, type: :bandpass, frequency: pitch, q: 0.8)
  volume = GainNode(context, gain: 0)
  source.connect(filter)
  filter.connect(volume)
  volume.connect(context.destination)
  source.start()
  volume
}

fn noise(density: F64) -> AudioBuffer {
  var rng = random.new(5)
  samples = List.filled_by(3 * sample_rate, _ => {
    F32(if rng.chance(density) { 2.0 * rng.float() - 1.0 } else { 0.0 })
  })

  buffer = AudioBuffer(length: samples.size, sample_rate: sample_rate)
  buffer.copy_to_channel(samples, 0)
  buffer
}

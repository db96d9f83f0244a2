// The rush of the sluice, a plop as each barrel clears a wall, a bell as each is delivered, and a
// crack as a keg bursts.
import browser
import random
import storage
import ./session

// The bells climb a pentatonic scale, in semitones.
const scale = [0, 2, 4, 7, 9]
const lowest_bell_hertz = 294.0
const noise_rate = 22_050

// A notice that this couldn't be saved would cover the levers, and the switch works without it.
live muted = storage.slot("muted", false, shows_notice: false)
pub live is_muted = @muted.value

var audio: AudioContext? = none
var rush: GainNode? = none

// Every sound goes through this, so that muting also cuts off those that have begun.
var speaker: GainNode? = none

live delivered = session.game.delivered()
live bursts = session.game.bursts()
live crossings = session.game.barrels.sum(it => session.level.crypt.chamber_at(it.x))

pub fn toggle() { @muted.set(not @is_muted) }

// A browser allows sound only after a press, and a finger's counts only once it's lifted.
pub action wake() {
  overlap if running

  if @audio is none and window.supports("AudioContext") {
    context = AudioContext()
    output = GainNode(context, gain: speaker_loudness())
    output.connect(context.destination)
    @rush = start_rush(context, output)
    @speaker = output
    @audio = context
  }

  // If the browser refuses, the game carries on in silence.
  if @audio is some(audio) and audio.state != :running {
    await audio.resume() catch _ {}
  }
}

fn start_rush(context: AudioContext, output: GainNode) -> GainNode {
  var rng = random.new(1)
  samples = List.filled_by(noise_rate * 2, _ => F32(rng.float() * 2.0 - 1.0))
  buffer = AudioBuffer(length: samples.size, sample_rate: noise_rate)
  buffer.copy_to_channel(samples, 0)
  noise = AudioBufferSourceNode(context, buffer: buffer, loop_value: true)
  muffle = BiquadFilterNode(context, frequency: 750, type: :lowpass)
  volume = GainNode(context, gain: 0)
  noise.connect(muffle)
  muffle.connect(volume)
  volume.connect(output)
  noise.start()
  volume
}

task follow_switch {
  restart on @is_muted

  output = @speaker else return
  output.gain.set_target_at_time(speaker_loudness(), output.context.current_time, 0.01)
}

fn speaker_loudness() -> F64 {
  if @is_muted { 0.0 } else { 1.0 }
}

task follow_sluice {
  // A finger's first tap opens the sluice before there's any sound to turn up.
  restart on session.is_flooding, session.phase, @is_muted, @rush is none

  context = @audio else return
  volume = @rush else return
  volume.gain.set_target_at_time(rush_loudness(), context.current_time, 0.07)
}

fn rush_loudness() -> F64 {
  claim if session.phase == :playing and not @is_muted { result > 0.0 } else { result == 0.0 }

  if @is_muted or session.phase != :playing { return 0.0 }
  if session.is_flooding { 0.22 } else { 0.025 }
}

task follow_barrels {
  run while session.phase == :playing or session.phase == :ending

  loop {
    (delivered_before, crossings_before, bursts_before) = (@delivered, @crossings, @bursts)
    await until @delivered != delivered_before
      or @crossings != crossings_before
      or @bursts != bursts_before
    if @delivered > delivered_before { ring_bell(@delivered - 1) }
    if @crossings > crossings_before { play_tone(170.0, 520.0, 0.16, 0.16) }
    if @bursts > bursts_before { crack() }
  }
}

fn ring_bell(step: Int) {
  semitones = scale[step % scale.size] + step / scale.size * 12
  pitch = lowest_bell_hertz * (F64(semitones) / 12.0).exp2()
  for overtone in [1.0, 2.0, 2.76, 5.4] {
    play_tone(pitch * overtone, pitch * overtone, 0.16 / overtone, 2.4 / overtone)
  }
}

// These are harsh and falling, where every other tone is pure.
fn crack() {
  play_tone(2300.0, 300.0, 0.14, 0.08, wave: :square)
  play_tone(610.0, 70.0, 0.22, 0.25, wave: :sawtooth)
  play_tone(150.0, 45.0, 0.3, 0.45, wave: :sawtooth)
}

fn play_tone(
  from_hertz: F64,
  to_hertz: F64,
  loudness: F64,
  seconds: F64,
  wave: OscillatorType = :sine,
) {
  claim if old @is_muted { start_tone never called }

  if not @is_muted { start_tone(from_hertz, to_hertz, loudness, seconds, wave) }
}

fn start_tone(from_hertz: F64, to_hertz: F64, loudness: F64, seconds: F64, wave: OscillatorType) {
  context = @audio else return
  output = @speaker else return
  now = context.current_time
  tone = OscillatorNode(context, type: wave)
  tone.frequency.set_value_at_time(from_hertz, now)
  tone.frequency.exponential_ramp_to_value_at_time(to_hertz, now + seconds)
  volume = GainNode(context)
  volume.gain.set_value_at_time(loudness, now)
  volume.gain.exponential_ramp_to_value_at_time(0.001, now + seconds)
  tone.connect(volume)
  volume.connect(output)
  tone.start(now)
  tone.stop(now + seconds)
}

// The stall's sounds, all of which are made from tones and noise as they are needed.
import browser
import random
import storage

pub type Cue = pat | pour | rip | sizzle | arrival | walkout | coins

live muted = storage.slot("muted", false)
pub live is_muted = @muted.value

pub fn toggle() { @muted.change(it => it = not it) }

data Speaker { context: AudioContext, noise: AudioBuffer }

// A browser allows sound only after a click or a key press, so this is made for the first cue.
var speaker: Speaker? = none

fn Speaker.new() -> Speaker {
  var rng = random.new(1)
  noise = AudioBuffer(length: 88_200, sample_rate: 44_100)

  // The rare loud samples are the crackle.
  samples = List.filled_by(
    88_200,
    _ => F32((rng.float() - 0.5) * if rng.chance(0.002) { 6.0 } else { 1.0 }),
  )
  noise.copy_to_channel(Float32Array(samples), 0)
  Speaker { context: AudioContext(), noise }
}

// A test can't hear the browser, but it can see the calls of a port.
pub port Audio {
  start(cue: Cue)
}

pub data WebAudio {}

pub WebAudio is Audio {
  fn start(self, cue: Cue) { synthesize(cue) }
}

pub fn play(cue: Cue) {
  claim if old @is_muted { Audio.start never called }

  if @is_muted or not window.supports("AudioContext") { return }
  Audio.start(cue)
}

fn synthesize(cue: Cue) {
  if @speaker is none { @speaker = Speaker() }
  out = @speaker else return
  match cue {
    :pat => out.hiss(260, 1.4, 0.12)
    :pour => for i, pitch in [420.0, 540.0, 700.0] { out.tone(pitch, 0.08, 0.09, F64(i) * 0.05) }
    :rip => out.hiss(1500, 0.8, 0.3)
    :sizzle => out.hiss(5200, 0.3, 1.9)
    :arrival => for i, pitch in [880.0, 1175.0] { out.tone(pitch, 0.06, 0.5, F64(i) * 0.12) }
    :walkout => for i, pitch in [294.0, 220.0] { out.tone(pitch, 0.12, 0.4, F64(i) * 0.2) }
    :coins => for i, pitch in [1568.0, 2093.0, 2637.0] {
      out.tone(pitch, 0.05, 0.35, F64(i) * 0.07)
    }
  }
}

fn Speaker.tone(self, pitch: F64, volume: F64, seconds: F64, delay: F64) {
  start = @context.current_time + delay
  source = OscillatorNode(@context, frequency: pitch, type: :triangle)
  source.connect(@fade(volume, start, seconds))
  source.start(start)
  source.stop(start + seconds)
}

fn Speaker.hiss(self, pitch: F64, volume: F64, seconds: F64) {
  start = @context.current_time
  source = AudioBufferSourceNode(@context, buffer: @noise)
  band = BiquadFilterNode(@context, frequency: pitch, type: :bandpass)
  source.connect(band)
  band.connect(@fade(volume, start, seconds))
  source.start(start)
  source.stop(start + seconds)
}

fn Speaker.fade(self, volume: F64, start: F64, seconds: F64) -> GainNode {
  level = GainNode(@context)
  level.gain.set_value_at_time(volume, start)
  level.gain.exponential_ramp_to_value_at_time(0.002, start + seconds)
  level.connect(@context.destination)
  level
}

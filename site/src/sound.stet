// The yard's sounds, which are made on the spot. It's silent until you ask for them.
import browser
import random
import ./cues
import ./report { Report }

pub var is_on = false

data Speaker { context: AudioContext, wind: GainNode }

var speaker: Speaker? = none

pub fn toggle() {
  if @speaker is none and window.supports("AudioContext") { @speaker = open_speaker() }
  @is_on = not @is_on and @speaker is not none
  if not @is_on { hush() }
}

// A hidden tab gets no frames, so its wind would howl on at one pitch.
task hush_when_hidden {
  loop {
    await Window.wait_for(["visibilitychange"])
    hush()
  }
}

fn hush() { set_wind(0.0) }

fn set_wind(volume: F64) {
  out = @speaker else return
  out.wind.gain.set_target_at_time(volume, out.context.current_time, 0.1)
}

// The wind is a loop of noise with its hiss filtered out.
fn open_speaker() -> Speaker {
  context = AudioContext()
  var rng = random.new(1)
  noise = AudioBuffer(length: 88_200, sample_rate: 22_050)
  noise.copy_to_channel(Float32Array(List.filled_by(88_200, _ => F32(rng.float() - 0.5))), 0)
  source = AudioBufferSourceNode(context, buffer: noise, loop_value: true)
  muffler = BiquadFilterNode(context, type: :lowpass, frequency: 480)
  wind = GainNode(context, gain: 0)
  source.connect(muffler)
  muffler.connect(wind)
  wind.connect(context.destination)
  source.start()
  Speaker { context, wind }
}

// Plays whatever happened between two frames.
pub fn follow(before: Report, now: Report) {
  if not @is_on { return }
  set_wind(0.7 * now.gust)
  for cue in cues.between(before, now) {
    match cue {
      :drip => chirp(F64(700 + Random.below(900)), 1.7, 0.06, 0.025)
      :peg => chirp(1500.0, 0.25, 0.04, 0.2)
      :fold => notes([330.0, 262.0, 196.0], 0.6, 0.16)
      :giggle => notes([990.0, 1110.0, 990.0, 880.0, 830.0], 0.85, 0.1)
      :fanfare => notes([523.0, 659.0, 784.0, 1047.0], 1.0, 0.5)
    }
  }
}

fn notes(pitches: [F64], glide: F64, seconds: F64) {
  for index, pitch in pitches { chirp(pitch, glide, seconds, 0.09, delay: 0.11 * F64(index)) }
}

// A tone that fades as it slides to `glide` times its pitch.
fn chirp(pitch: F64, glide: F64, seconds: F64, volume: F64, delay: F64 = 0.0) {
  context = @speaker?.context else return
  start = context.current_time + delay
  tone = OscillatorNode(context)
  tone.frequency.set_value_at_time(pitch, start)
  tone.frequency.exponential_ramp_to_value_at_time(pitch * glide, start + seconds)
  fade = GainNode(context, gain: 0)
  fade.gain.set_value_at_time(0, start)
  fade.gain.linear_ramp_to_value_at_time(volume, start + 0.005)
  fade.gain.exponential_ramp_to_value_at_time(0.0005, start + seconds)
  tone.connect(fade)
  fade.connect(context.destination)
  tone.start(start)
  tone.stop(start + seconds)
}

// The game's noises, made from plain tones so that there's nothing to download.
import browser
import ./saved
import ./scene/shots { Cue }

type Wave = soft | round | reedy

// A tone starts `after` seconds in, and slides through its pitches as it fades.
data Tone { wave: Wave, pitches: List<F64>, seconds: F64, volume: F64 = 0.15, after: F64 = 0.0 }

// Every noise goes through this, so that a test can listen.
pub port Speaker {
  wake()
  sound(cue: Cue)
}

// A browser may let sound start only within a key press, a click or a release, and most noises come
// later, from an animation frame. So call this from the handler that leads to them.
pub fn wake() {
  if not saved.is_muted { Speaker.wake() }
}

pub fn play(cue: Cue) {
  claim if old saved.is_muted { Speaker.sound never called }
  claim if not old saved.is_muted { Speaker.sound(cue) called and Speaker.sound.calls.size == 1 }

  if saved.is_muted { return }
  Speaker.sound(cue)
}

pub data WebAudio {}

pub WebAudio is Speaker {
  fn wake(self) { start_audio() }
  fn sound(self, cue: Cue) { start_tones(cue) }
}

var audio: AudioContext? = none

// A browser that has refused or interrupted the sound is asked again. It may never answer, so one
// request doesn't hold up the next.
action start_audio() {
  overlap if running

  if @audio is none and window.supports("AudioContext") { @audio = AudioContext() }
  context = @audio else return
  if context.state != :running {
    // The game goes on in silence, and the next turn tries again.
    await context.resume() catch _ {}
  }
}

fn start_tones(cue: Cue) {
  context = @audio else return
  for tone in tones_of(cue) { start(context, tone) }
}

fn tones_of(cue: Cue) -> List<Tone> {
  match cue {
    :swing => [Tone { wave: :round, pitches: [110.0, 190.0, 130.0], seconds: 0.4, volume: 0.08 }]
    :thud => [Tone { wave: :soft, pitches: [170.0, 55.0], seconds: 0.14, volume: 0.35 }]
    :hum => [
      Tone { wave: :round, pitches: [200.0, 520.0, 420.0, 780.0, 660.0, 990.0], seconds: 0.7 },
    ]
    :clang => [1480.0, 2090.0, 3350.0].map(pitch => chime(pitch, 0.0, 0.06))
    :meow => [
      Tone { wave: :reedy, pitches: [520.0, 820.0, 760.0, 470.0], seconds: 0.55, volume: 0.07 },
    ]
    :ding => [chime(1319.0, 0.0, 0.12), chime(1976.0, 0.07, 0.1)]
    :splat => [Tone { wave: :reedy, pitches: [240.0, 70.0, 110.0, 45.0], seconds: 0.45 }]
    :fanfare => [(523.0, 0.0), (659.0, 0.1), (784.0, 0.2), (1047.0, 0.3)].map(
      ((pitch, after)) => chime(pitch, after, 0.14)
    )
  }
}

fn chime(pitch: F64, after: F64, volume: F64) -> Tone {
  Tone { wave: :soft, pitches: [pitch, pitch], seconds: 0.6, volume, after }
}

fn start(context: AudioContext, tone: Tone) {
  begins = context.current_time + tone.after
  ends = begins + tone.seconds
  source = match tone.wave {
    :soft => OscillatorNode(context, type: :sine)
    :round => OscillatorNode(context, type: :triangle)
    :reedy => OscillatorNode(context, type: :sawtooth)
  }

  source.frequency.set_value_curve_at_time(tone.pitches, begins, tone.seconds)

  // A tone that began at full volume would click.
  loudness = GainNode(context, gain: 0.0)
  loudness.gain.set_value_at_time(0.0, begins)
  loudness.gain.linear_ramp_to_value_at_time(tone.volume, begins + 0.01)
  loudness.gain.exponential_ramp_to_value_at_time(0.002, ends)

  source.connect(loudness)
  loudness.connect(context.destination)
  source.start(begins)
  source.stop(ends)
}

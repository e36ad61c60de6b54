// Makes the clicks. They're all handed to the browser's audio clock at once, so a busy page can't
// make one late.
import browser
import ./score { Click, Voice }
import ./strokes { Stroke }

pub port Speaker {
  // A click's time counts from a start that's a moment away. The answer is how far away, in ms.
  play(clicks: [Click]) within 5s -> starts_in(F64) | unavailable
  hush()
}

const lead_seconds = 0.5

data Sound { pitch: F64, loudness: F64, seconds: F64, is_reedy: Bool = false }

// A plain downbeat is higher than the other beats, so the part has a tone of its own. Otherwise the
// plain clicks would sound like another part.
table sound_of(voice: Voice, stroke: Stroke?) -> Sound {
  :downbeat    | none        => Sound { pitch: 1320.0, loudness: 0.6, seconds: 0.12 }
  :downbeat    | some(:low)  => Sound { pitch: 330.0, loudness: 0.4, seconds: 0.2, is_reedy: true }
  :downbeat    | some(:high) => Sound { pitch: 990.0, loudness: 0.35, seconds: 0.2, is_reedy: true }
  :beat        | none        => Sound { pitch: 880.0, loudness: 0.5, seconds: 0.09 }
  :beat        | some(:low)  => Sound { pitch: 330.0, loudness: 0.25, seconds: 0.1, is_reedy: true }
  :beat        | some(:high) => Sound { pitch: 990.0, loudness: 0.2, seconds: 0.1, is_reedy: true }
  :subdivision | _           => Sound { pitch: 1760.0, loudness: 0.14, seconds: 0.04 }
  :tap         | none        => Sound { pitch: 260.0, loudness: 0.6, seconds: 0.16 }
  :tap         | some(:low)  => Sound { pitch: 220.0, loudness: 0.7, seconds: 0.22 }
  :tap         | some(:high) => Sound { pitch: 494.0, loudness: 0.55, seconds: 0.14 }
}

// A browser allows sound only after a click or a key press, so this is made when it's first needed.
var audio: AudioContext? = none

// Everything that's playing goes through this, so unplugging it silences the clicks still to come.
var outlet: GainNode? = none

pub data WebAudio {}

pub WebAudio is Speaker {
  fn play(self, clicks: [Click]) -> Speaker.play { await schedule(clicks) }
  fn hush(self) { unplug() }
}

fn schedule(clicks: [Click]) -> Speaker.play {
  if @audio is none and window.supports("AudioContext") { @audio = AudioContext() }
  context = @audio else return :unavailable
  await context.resume() catch _ { return :unavailable }
  await wait_until_running(context)

  start = context.current_time + lead_seconds
  output = GainNode(context, gain: 0.8)
  output.connect(context.destination)
  for click in clicks {
    strike(context, output, sound_of(click.voice, click.stroke), start + F64(click.at) / 1000.0)
  }

  @outlet = output
  :starts_in((start - time_being_heard(context)) * 1000.0)
}

fn unplug() {
  if @outlet.take() is some(output) { output.disconnect() }
}

// The audio clock stalls while the device wakes. A start that was set then would slip against the
// taps' clock, and the warm-up would measure a delay that later rounds don't have.
fn wait_until_running(context: AudioContext) {
  ready = context.current_time + 0.1
  while context.current_time < ready { await sleep(20ms) }
}

// `current_time` moves in jumps of a whole buffer, so the browser's own estimate of what's reaching
// the ear is steadier. One that's implausible is ignored.
fn time_being_heard(context: AudioContext) -> F64 {
  stamp = context.get_output_timestamp()
  age = (window.performance.now() - (stamp.performance_time else 0.0)) / 1000.0
  estimate = (stamp.context_time else 0.0) + age
  if (context.current_time - estimate).abs() < 0.6 { estimate } else { context.current_time }
}

fn strike(context: AudioContext, output: GainNode, sound: Sound, at: F64) {
  tone = OscillatorNode(
    context,
    frequency: sound.pitch,
    type: if sound.is_reedy { :square } else { :triangle },
  )
  volume = GainNode(context, gain: 0.0)
  volume.gain.set_value_at_time(sound.loudness, at)
  volume.gain.exponential_ramp_to_value_at_time(0.001, at + sound.seconds)
  tone.connect(volume)
  volume.connect(output)
  tone.start(at)
  tone.stop(at + sound.seconds)
}

// Plays the held notes through the browser's audio.
import browser
import random
import sound
import ./ceiling
import ./player
import ./sea
import ./synth { Synth }
import ./tones
import ./tuner
import ./water

const echo_seconds = 4.0

// A browser allows sound only after a click or a key press, so this is made at the first of those.
var audio: AudioContext? = none

data Faders { echo: GainNode, volume: GainNode }

var faders: Faders? = none

// A browser that lacks what the sound needs always will, but one that refuses to start it, as a
// phone does during a call, may agree at the next try.
var is_unsupported = false
var is_refused = false

pub live has_failed = @is_unsupported or @is_refused

// Later clicks and keys revive sound that a phone has interrupted.
task wake_on_input {
  document.on_click(_ => wake())
  document.on_keydown(_ => wake())
  await until @is_unsupported
}

action wake() {
  overlap if running

  if not window.supports("AudioContext") {
    @is_unsupported = true
    return
  }

  @is_refused = not await try_to_resume()
}

fn try_to_resume() -> Bool {
  if @audio is none {
    @audio = AudioContext() catch _ { return false }
  }

  context = @audio else return false
  if context.state != :running {
    await context.resume() catch _ { return false }
  }

  true
}

task play {
  run while @audio is not none

  context = @audio else return
  rate = context.sample_rate
  var (node, kept) = await sound.keep(context, () => Synth(rate), Synth.fill, channels: 2) else {
    @is_unsupported = true
    return
  }

  @faders = connect(node, context)
  loop {
    // This doesn't rely on frames, since a hidden tab has none and is still heard.
    sea.catch_up()
    (held, tuned) = (player.held, tuner.chosen)
    latest = tones.of(held, tuned, sea.animal)
    await kept.run((edit it) => it.play(latest))
    if latest.is_empty() {
      await until player.is_holding
    } else {
      // A change of pitch is sent at once, so that its glide ends half a second after it.
      await race(
        () => await sleep(25ms),
        () => { await until player.held != held or tuner.chosen != tuned },
      )
    }
  }
}

// Sends the synth to the loudspeakers, both directly and by an echo.
fn connect(source: AudioNode, context: AudioContext) -> Faders {
  // Fine ripples are much smaller than slow swings, so they need some help to be heard.
  bright = BiquadFilterNode(context, type: :highshelf, frequency: 900, gain: 6)
  echo = ConvolverNode(context, buffer: cavern(context.sample_rate))
  echo_level = GainNode(context, gain: 0)
  volume = GainNode(context, gain: 0)
  limiter = DynamicsCompressorNode(context, threshold: -6, knee: 4, ratio: 20, attack: 0.002)

  // The limiter lets some peaks through, so a curve comes last. It takes samples from -1 to 1.
  onto_curve = GainNode(context, gain: 1.0 / ceiling.reach)
  rounder = WaveShaperNode(context, curve: Float32Array(ceiling.curve().map(level => F32(level))))

  source.connect(bright)
  bright.connect(volume)
  bright.connect(echo)
  echo.connect(echo_level)
  echo_level.connect(volume)
  volume.connect(limiter)
  limiter.connect(onto_curve)
  onto_curve.connect(rounder)
  rounder.connect(context.destination)
  Faders { echo: echo_level, volume }
}

task follow_settings {
  run while @faders is not none
  restart on water.settings

  Faders { echo, volume } = @faders else return
  now = volume.context.current_time
  echo.gain.set_target_at_time(F64(water.settings.echo) / 70.0, now, 0.03)

  // Squaring makes each part of the slider sound like a similar step.
  volume.gain.set_target_at_time((F64(water.settings.volume) / 55.0).powi(2), now, 0.03)
}

// How a vast, dark space answers a click, which is with noise that dulls as it fades.
fn cavern(sample_rate: F64) -> AudioBuffer {
  length = (echo_seconds * sample_rate).to_int_clamped(1, 1 << 22)
  buffer = AudioBuffer(length: length, number_of_channels: 2, sample_rate: sample_rate)
  var noise = random.new(1)
  for channel in 0..2 {
    var samples = List<F32>(), level = 0.0
    for i in 0..length {
      left = 1.0 - F64(i) / F64(length)
      level += (noise.float() * 2.0 - 1.0 - level) * (0.08 + 0.4 * left)
      samples.push(F32(level * left * left * left))
    }

    buffer.copy_to_channel(Float32Array(samples), channel)
  }

  buffer
}

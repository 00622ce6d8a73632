#!/usr/bin/env python3
"""Listens to each channel of the built page, in which no sample may pass 1."""
import random, sys, time

sys.dont_write_bytecode = True
from helpers.chromium import open_browser
from helpers.loudest import WHITE_KEYS, sweep_at_full_volume

# This plays a sound of the script's own from where the synth is connected, in one channel.
INTRUDER = """
const connectSynth = AudioWorkletNode.prototype.connect
AudioWorkletNode.prototype.connect = function (target) {
  window.burst = (type, frequency, gain, pan) => {
    const source = new OscillatorNode(this.context, { type, frequency })
    source.connect(new GainNode(this.context, { gain }))
      .connect(new StereoPannerNode(this.context, { pan })).connect(target)
    source.start()
    source.stop(this.context.currentTime + 0.1)
  }
  return connectSynth.call(this, target)
}
"""

# This hears what reaches the loudspeakers, less what left the limiter.
DIFFERENCE = """
const connectAny = AudioNode.prototype.connect
AudioNode.prototype.connect = function (target, ...rest) {
  const gain = target instanceof AudioDestinationNode ? 1 : this instanceof DynamicsCompressorNode ? -1 : 0
  if (gain) {
    window.added ??= new AnalyserNode(this.context, { fftSize: 32768 })
    connectAny.call(this, new GainNode(this.context, { gain })).connect(added)
  }
  return connectAny.call(this, target, ...rest)
}
"""


def play_as_it_starts(browser):
    browser.load(DIFFERENCE)
    for letter in "sfhk":
        browser.key("keyDown", letter)
    browser.wait_until("peak() > 0.2 && peak(added) < 1e-5",
                       "with the sliders where they start, a chord leaves as the limiter made it")


def overdrive(browser):
    """No synth could make it clip, at any setting, since these are far louder and more sudden."""
    browser.load(INTRUDER)
    browser.key("keyDown", "1")
    browser.wait_until("!!window.burst", "the sound starts")
    draw = random.Random(1)
    for _ in range(25):
        browser.ask(f"slide('Volume', {draw.randint(0, 100)}), slide('Echo', {draw.randint(0, 100)})")
        shape = draw.choice(["sine", "square", "sawtooth"])
        hertz, gain, pan = 30 * 2 ** draw.uniform(0, 9), 10 ** draw.uniform(-1, 2), draw.choice([-1, 1])
        browser.ask(f"burst('{shape}', {hertz}, {gain}, {pan})")
        time.sleep(0.3)
    browser.wait_until("highest > 0.9", "the bursts are heard")
    browser.expect_no_clipping()


with open_browser() as browser:
    play_as_it_starts(browser)
    overdrive(browser)
    sweep_at_full_volume(browser, WHITE_KEYS, echo=100)

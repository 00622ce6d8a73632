#!/usr/bin/env python3
"""Listens to each channel of the built page, in which no sample may pass 1."""
import random, sys, time

sys.dont_write_bytecode = True
from chromium import open_browser
from loudest import WHITE_KEYS, sweep_at_full_volume

# This plays a sound of the script's own from where the synth is connected, in one channel.
INTRUDER = """
const connectSynth = AudioWorkletNode.prototype.connect
AudioWorkletNode.prototype.connect = function (target) {
  window.burst = (type, frequency, gain, pan) => {
    const source = new OscillatorNode(this.context, { type, frequency })
    source.connect(new GainNode(this.context, { gain }))
      .connect(new StereoPannerNode(this.context, { pan })).connect(target)
    source.start()
    source.stop(this.context.currentTime + 0.1)
  }
  return connectSynth.call(this, target)
}
"""


def overdrive(browser):
    """No synth could make it clip, at any setting, since these are far louder and more sudden."""
    browser.load(INTRUDER)
    browser.key("keyDown", "1")
    browser.wait_until("!!window.burst", "the sound starts")
    draw = random.Random(1)
    for _ in range(25):
        browser.ask(f"slide('Volume', {draw.randint(0, 100)}), slide('Echo', {draw.randint(0, 100)})")
        shape = draw.choice(["sine", "square", "sawtooth"])
        hertz, gain, pan = 30 * 2 ** draw.uniform(0, 9), 10 ** draw.uniform(-1, 2), draw.choice([-1, 1])
        browser.ask(f"burst('{shape}', {hertz}, {gain}, {pan})")
        time.sleep(0.3)
    browser.wait_until("highest > 0.9", "the bursts are heard")
    browser.expect_no_clipping()


with open_browser() as browser:
    overdrive(browser)
    sweep_at_full_volume(browser, WHITE_KEYS, echo=100)

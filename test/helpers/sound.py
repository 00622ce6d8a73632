"""Listens to the built page's synth, for the scripts that measure its pitches."""
import sys, time

from .page import let_arms_rest

SETUP = """
// This listens to the synth itself, since an echo would blur its pitch.
const connectSynth = AudioWorkletNode.prototype.connect
AudioWorkletNode.prototype.connect = function (...targets) {
  window.synthEar = new AnalyserNode(this.context, { fftSize: 32768 })
  connectSynth.call(this, synthEar)
  return connectSynth.apply(this, targets)
}
window.samples = () => {
  const heard = new Float32Array(32768)
  window.synthEar?.getFloatTimeDomainData(heard)
  return heard
}

// The pitch that's heard near `guess`, by how far its phase drifts from one window to the next.
// A ripple can turn a wave upside down, so the phases are doubled.
window.pitchNear = (guess, heard = samples(), size = 8192, hop = 1024) => {
  const rate = synthEar.context.sampleRate
  let last, x = 0, y = 0
  for (let start = 0; start + size <= heard.length; start += hop) {
    let a = 0, b = 0
    for (let i = 0; i < size; i++) {
      const level = heard[start + i] * Math.sin(Math.PI * i / size) ** 4
      const angle = 2 * Math.PI * guess * (start + i) / rate
      a += level * Math.cos(angle), b -= level * Math.sin(angle)
    }
    const now = [a * a - b * b, 2 * a * b]
    if (last) x += now[0] * last[0] + now[1] * last[1], y += now[1] * last[0] - now[0] * last[1]
    last = now
  }
  return Math.hypot(x, y) < 1 ? NaN : guess + Math.atan2(y, x) * rate / hop / (4 * Math.PI)
}
"""


def expect_pitch(browser, pitch, what):
    """Flicks the one held note's arm, and listens to it."""
    browser.ask("document.querySelector('.cards .held .face').click()")
    browser.wait_until(f"Math.abs(pitchNear({pitch}) - {pitch}) < 0.001", what)


def expect_silence(browser, button):
    browser.ask(f"press('{button}')")
    for _ in range(3):
        time.sleep(0.2)
        if not browser.ask("samples().every(level => level == 0)"):
            sys.exit(f"FAILED: a still arm sounded after {button}")
    print(f"ok: a still arm is silent after {button}")


def fall_silent(browser):
    let_arms_rest(browser)
    browser.wait_until("samples().every(level => level == 0)", "its arm comes to rest")

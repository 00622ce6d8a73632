// Measures the page's sound. This runs before the page, in every script.
//
// `speakerEar` hears what reaches the loudspeakers, with its two channels mixed. `synthEar` hears
// the synth itself, since an echo would blur its pitch.

// The farthest from 0 that any sample of either channel has been.
window.highest = 0

{
  const connect = AudioNode.prototype.connect
  const earOn = (node, channel = 0) => connect.call(
    node, new AnalyserNode(node.context, { fftSize: 32768, smoothingTimeConstant: 0 }), channel)

  // Mixing would hide a peak that's in only one channel.
  const watchEachChannel = node => {
    const splitter = connect.call(node, new ChannelSplitterNode(node.context, { numberOfOutputs: 2 }))
    for (const side of [earOn(splitter, 0), earOn(splitter, 1)]) {
      setInterval(() => highest = Math.max(highest, peak(side)), 200)
    }
  }

  AudioNode.prototype.connect = function (target, ...rest) {
    if (this instanceof AudioWorkletNode) window.synthEar = earOn(this)
    if (target instanceof AudioDestinationNode) {
      window.speakerEar = earOn(this)
      watchEachChannel(this)
    }
    return connect.call(this, target, ...rest)
  }
}

// An ear that hasn't been connected yet hears silence.
window.samples = ear => {
  const heard = new Float32Array(32768)
  ear?.getFloatTimeDomainData(heard)
  return heard
}

window.peak = (ear = window.speakerEar) =>
  samples(ear).reduce((most, level) => Math.max(most, Math.abs(level)), 0)

// The share of a sound's power that's at the frequencies for which `isCounted` is true.
window.shareOfPower = (ear, isCounted) => {
  const decibels = new Float32Array(ear.frequencyBinCount)
  ear.getFloatFrequencyData(decibels)
  let counted = 0, all = 0
  decibels.forEach((level, bin) => {
    const power = 10 ** (level / 10)
    all += power
    if (isCounted(bin * ear.context.sampleRate / ear.fftSize)) counted += power
  })
  return counted / all
}

window.shareAtMultiplesOf = (...pitches) => shareOfPower(speakerEar, hertz =>
  pitches.some(pitch => hertz > pitch / 2 && Math.abs(hertz - Math.round(hertz / pitch) * pitch) < 10))

// The pitch that's heard near `guess`, by how far its phase drifts from one window to the next.
// A ripple can turn a wave upside down, so the phases are doubled.
window.pitchNear = (guess, heard = samples(synthEar), size = 8192, hop = 1024) => {
  const rate = synthEar.context.sampleRate
  let last, x = 0, y = 0
  for (let start = 0; start + size <= heard.length; start += hop) {
    let a = 0, b = 0
    for (let i = 0; i < size; i++) {
      const level = heard[start + i] * Math.sin(Math.PI * i / size) ** 4
      const angle = 2 * Math.PI * guess * (start + i) / rate
      a += level * Math.cos(angle), b -= level * Math.sin(angle)
    }
    const now = [a * a - b * b, 2 * a * b]
    if (last) x += now[0] * last[0] + now[1] * last[1], y += now[1] * last[0] - now[0] * last[1]
    last = now
  }
  return Math.hypot(x, y) < 1 ? NaN : guess + Math.atan2(y, x) * rate / hop / (4 * Math.PI)
}

import math { tau }
import ./arm { Arm }
import ./touches
import ./tuning { Cents, Tuning }

// At this rate, a cycle of A2 is exactly 400 samples long.
const rate = 44_000.0
const a2 = 45

// Here the arms are heard from places that are easy to tell apart. So the left channel has all of
// an arm on the far left, and none of one on the far right.
const test_pans: Pans = [0.0, 0.2, 0.5, 0.5, 0.5, 0.5, 0.8, 1.0]
const far_left = 0
const near_left = 1
const middle = 3
const near_right = 6
const far_right = 7

fn new_synth(sample_rate: F64 = rate) -> Synth { Synth(sample_rate, pans: test_pans) }

fn sine(harmonic: Int) -> Wave {
  var levels = wave.silence
  for i in 0..weight_count {
    levels[i] = (tau * F64(harmonic * (i + 1)) / F64(steps_in_cycle)).sin()
  }

  levels
}

fn tone_of(note: Note, levels: Wave, arm: ArmIndex = far_left) -> Tone {
  Tone { note, arm, turn: 1, pitch: Tuning {}.pitch(note, 0), wave: levels }
}

// The next samples, with left and right taking turns.
fn listen(edit synth: Synth, seconds: F64) -> List<F64> {
  var block = List.filled(2 * (seconds * rate).round().to_int_clamped(0, 1 << 20), F32(0.0))
  synth.fill(edit block)
  block.map(sample => F64(sample))
}

fn left_of(samples: [F64]) -> List<F64> { samples.chunks(2).map(frame => frame[0]) }

fn peak(samples: [F64]) -> F64 { samples.map(sample => sample.abs()).max() else 0.0 }

// The size of the part of a sound that's at one frequency.
fn strength_at(samples: [F64], frequency: F64) -> F64 {
  var x = 0.0, y = 0.0
  for i, sample in samples {
    angle = tau * frequency * F64(i) / rate
    x += sample * angle.cos()
    y += sample * angle.sin()
  }

  2.0 * x.hypot(y) / F64(samples.size)
}

fn sounding(tones: [Tone]) -> Synth {
  var synth = new_synth()
  synth.play(tones)
  _ = listen(edit synth, 0.1)
  synth
}

test "two notes each play their own wave at their own pitch" {
  var synth =
    sounding([tone_of(a2, sine(1), arm: far_left), tone_of(a2 + 12, sine(3), arm: middle)])

  heard = left_of(listen(edit synth, 0.5))
  expect strength_at(heard, 110.0).is_near(0.125, 0.001)
  expect strength_at(heard, 660.0).is_near(0.125 * 0.5.sqrt(), 0.001)
  for frequency in [108.0, 220.0, 330.0] { expect strength_at(heard, frequency) < 0.001 }
}

test "a note stays on its pitch while its arm is flicked, stroked, stiffened and pinched" {
  var limb = Arm {}, synth = new_synth(), heard = List<F64>()
  for tick in 0..400 {
    match tick {
      0 => touches.flick(edit limb, 15, 1.0)
      100 => touches.stroke(edit limb, 0, 47)
      200 => touches.stiffen(edit limb, 30)
      300..=399 => touches.pinch(edit limb, 20, 20_000)
      else => {}
    }

    limb.tick(1500)
    synth.play([tone_of(a2, wave.of(limb.outline()), arm: far_left)])
    heard.extend(left_of(listen(edit synth, 0.01)))
  }

  // In each half second, the sound is most like itself one cycle later.
  for part in heard.chunks(22_000) {
    var differences = List<F64>()
    for lag in 396..=404 {
      var total = 0.0
      for i in 0..21_000 { total += (part[i] - part[i + lag]).abs() }

      differences.push(total)
    }

    expect differences.min() == differences[4]
  }
}

test "a note whose arm has come to rest is exactly silent" {
  var synth = sounding([tone_of(a2, sine(1), arm: middle)])
  synth.play([tone_of(a2, wave.of(Arm {}.outline()), arm: middle)])
  expect peak(listen(edit synth, 0.05)) > 0.01
  expect peak(listen(edit synth, 0.05)) == 0.0
}

test "it's silent as soon when the page keeps sending it the same still wave" {
  var synth = sounding([tone_of(a2, sine(1), arm: middle)])
  var peaks = List<F64>()
  for _ in 0..10 {
    synth.play([tone_of(a2, wave.silence, arm: middle)])
    peaks.push(peak(listen(edit synth, 0.02)))
  }

  expect peaks[0] > 0.01 and peaks[1] > 0.01 and peak(peaks[2..]) == 0.0
}

test "a note on a still arm changes nothing in the sound of another" {
  singing = tone_of(a2, sine(2), arm: near_left)
  var alone = sounding([singing])
  var together = sounding([tone_of(a2 + 7, wave.silence, arm: near_right), singing])
  heard = listen(edit together, 0.05)
  expect peak(heard) > 0.1 and heard == listen(edit alone, 0.05)
}

test "a note that's let go fades out, and its voice is freed" {
  var synth = sounding([tone_of(a2, sine(1), arm: middle)])
  synth.play([])
  expect peak(listen(edit synth, 0.36)) > 0.01
  expect peak(listen(edit synth, 0.1)) == 0.0 and synth.voices.is_empty()
}

test "starting, reshaping, letting go and starting again make no click" {
  var synth = new_synth(), heard: List<F64> = [0.0]
  for harmonic in [1, -1, 0, 1, 0] {
    synth.play(if harmonic == 0 { [] } else { [tone_of(a2, sine(harmonic), arm: far_left)] })
    heard.extend(left_of(listen(edit synth, 0.0975)))
  }

  // The sine wave itself moves by up to 0.002 in a sample.
  for i in 1..heard.size { expect (heard[i] - heard[i - 1]).abs() < 0.0025 }
}

test "an arm on the right is heard on the right" {
  var synth = sounding([tone_of(a2, sine(1), arm: far_right)])
  heard = listen(edit synth, 0.1)
  expect peak(left_of(heard)) < 1e-6 and peak(heard) > 0.1
}

test "the page's synth spreads the arms from a fifth of the way across to four fifths" {
  (index, pan) = each((0, "0.20"), (1, "0.29"), (4, "0.54"), (7, "0.80"))
  var synth = Synth(rate)
  synth.play([tone_of(a2, sine(1), arm: index)])
  heard = listen(edit synth, 0.1)
  (left, right) = (peak(left_of(heard)), peak(heard.chunks(2).map(frame => frame[1])))
  expect (right.atan2(left) / (pi / 2.0)).to_fixed(2) == pan
}

test "a note that comes straight back on another arm is heard from that arm" {
  var synth = sounding([tone_of(a2, sine(1), arm: far_left)])
  synth.play([tone_of(a2, sine(1), arm: far_right)])
  _ = listen(edit synth, 0.4)
  heard = listen(edit synth, 0.1)
  expect peak(left_of(heard)) < 1e-6 and peak(heard) > 0.1
}

test "every note is in tune to a hundredth of a hertz, at the usual sample rates" {
  sample_rate = each(44_100.0, 48_000.0, 96_000.0)

  // This is C2, and each semitone is the twelfth root of two higher.
  var pitch = 65.406391
  for note in 36..=76 {
    var synth = new_synth(sample_rate)
    synth.play([tone_of(note, sine(1), arm: far_left)])
    heard = left_of(listen(edit synth, 0.25))

    // When the sound rises through zero, in samples, once it has swelled.
    var rises = List<F64>()
    for i in 6000..heard.size {
      (before, after) = (heard[i - 1], heard[i])
      if before < 0.0 <= after { rises.push(F64(i) - after / (after - before)) }
    }

    cycles = rises.size - 1
    expect (F64(cycles) / (rises[cycles] - rises[0]) * sample_rate).is_near(pitch, 0.01)
    pitch *= 1.0594630944
  }
}

// A2's sine wave, retuned.
fn tone_at(pitch: F64) -> Tone { Tone { ..tone_of(a2, sine(1)), pitch } }

// Sends the tones every 25 ms, as the page does, and returns the left side of what's heard.
fn keep_playing(edit synth: Synth, tones: [Tone], seconds: F64) -> List<F64> {
  var heard = List<F64>()
  for _ in 0..(seconds / 0.025).round().to_int_clamped(0, 1000) {
    synth.play(tones)
    heard.extend(left_of(listen(edit synth, 0.025)))
  }

  heard
}

// The pitch of each whole cycle of a sine wave, from one rise through zero to the next.
fn pitches_of(heard: [F64], sample_rate: F64 = rate) -> List<F64> {
  var pitches = List<F64>(), last_rise: F64? = none
  for i in 1..heard.size {
    (before, after) = (heard[i - 1], heard[i])
    if not (before < 0.0 <= after) { continue }
    rise = F64(i) - after / (after - before)
    if last_rise is some(earlier) { pitches.push(sample_rate / (rise - earlier)) }
    last_rise = rise
  }

  pitches
}

fn is_steady_at(pitches: [F64], pitch: F64, tolerance: F64 = 0.001) -> Bool {
  pitches.size > 5 and pitches.all(it => it.is_near(pitch, tolerance))
}

test "a retuned note glides evenly for half a second, with no click, gap or overshoot" {
  (from, to) = each((174.61, 176.2), (233.0, 207.5))
  var synth = sounding([tone_at(from)])
  heard = keep_playing(edit synth, [tone_at(to)], 0.7)
  shares = pitches_of(heard[..22_000]).map(pitch => (pitch - from) / (to - from))
  expect 0.0 < shares[0] < 0.03 and 0.97 < shares[shares.size - 1] < 1.0
  expect shares[shares.size / 2].is_near(0.5, 0.03)
  for i in 1..shares.size { expect shares[i] > shares[i - 1] }
  expect is_steady_at(pitches_of(heard[22_000..]), to)

  // The sine wave itself moves by up to 0.0042 in a sample.
  for i in 1..heard.size { expect (heard[i] - heard[i - 1]).abs() < 0.0042 }
  for part in heard.chunks(440) { expect peak(part) > 0.124 }
}

test "a change during a glide starts a new one from the pitch that it has reached" {
  var synth = sounding([tone_at(200.0)])
  _ = keep_playing(edit synth, [tone_at(220.0)], 0.25)
  back = pitches_of(keep_playing(edit synth, [tone_at(200.0)], 0.5))
  expect back[0].is_near(210.0, 0.2) and back[back.size / 2].is_near(205.0, 0.2)
  expect is_steady_at(pitches_of(keep_playing(edit synth, [tone_at(200.0)], 0.1)), 200.0)
}

test "a note whose pitch is the same sounds just the same while another glides" {
  root = tone_of(a2 + 5, sine(1))
  other = Tone { ..tone_at(110.0), arm: far_right }
  var alone = sounding([root]), together = sounding([root, other])
  heard = keep_playing(edit together, [root, Tone { ..other, pitch: 113.0 }], 0.6)
  for i, sample in keep_playing(edit alone, [root], 0.6) { expect heard[i].is_near(sample, 1e-12) }
}

test "a note that's let go during a glide fades at the pitch that it had reached" {
  var synth = sounding([tone_at(200.0)])
  _ = keep_playing(edit synth, [tone_at(220.0)], 0.25)
  expect is_steady_at(pitches_of(keep_playing(edit synth, [], 0.2)), 210.0)
}

test "a note on a still arm is exactly silent, however it's retuned" {
  var synth = new_synth()
  for pitch in [110.0, 113.0, 104.0] {
    still = Tone { ..tone_at(pitch), wave: wave.silence }
    expect peak(keep_playing(edit synth, [still], 0.3)) == 0.0
  }
}

test "after a glide, any note is within a thousandth of a hertz, at the usual sample rates" (
  tuned: Tuning,
  note: Note,
  nudge: Cents,
) {
  pitch = tuned.pitch(note, nudge)
  for sample_rate in [44_100.0, 48_000.0, 96_000.0] {
    var synth = new_synth(sample_rate)
    synth.play([tone_of(note, sine(1))])
    synth.play([Tone { ..tone_of(note, sine(1)), pitch }])
    _ = listen(edit synth, 0.5 * sample_rate / rate)
    pitches = pitches_of(left_of(listen(edit synth, 0.25)), sample_rate)
    expect (pitches.sum() / F64(pitches.size)).is_near(pitch, 0.001)
  }
}

test "a nudged note fades at its pitch, even if it's held again at once without the nudge" {
  // With no gap, the synth never hears that the note was let go.
  gap = each(0.0, 0.05)
  nudged = tone_at(294.68)
  again = Tone { ..tone_at(293.66), turn: 2 }
  var synth = sounding([nudged]), fading = sounding([nudged]), fresh = new_synth()
  _ = keep_playing(edit synth, [], gap)
  _ = keep_playing(edit fading, [], gap)
  tail = keep_playing(edit fading, [], 0.5)
  start = keep_playing(edit fresh, [again], 0.5)
  expect is_steady_at(pitches_of(tail[..8000]), 294.68)
  expect is_steady_at(pitches_of(start[3000..]), 293.66)
  for i, sample in keep_playing(edit synth, [again], 0.5) {
    expect sample.is_near(tail[i] + start[i], 1e-7)
  }
}

test "a note that comes straight back at the same pitch takes up its own voice" {
  var synth = sounding([tone_at(110.0)])
  _ = keep_playing(edit synth, [], each(0.0, 0.05))
  heard = keep_playing(edit synth, [Tone { ..tone_at(110.0), turn: 2 }], 0.1)
  expect synth.voices.size == 1 and peak(heard).is_near(0.125, 0.0001)
}

test "a note that's nudged to the pitch of its own fading voice still glides there" {
  var synth = sounding([tone_at(113.0)])
  for pitch in [110.0, 113.0] { synth.play([Tone { ..tone_at(pitch), turn: 2 }]) }

  expect synth.voices.map(voice => voice.is_held) == [false, true]
  expect synth.voices[1].pitch.left == 22_000
}

const a3 = a2 + 12
const a4 = a2 + 24

test "a moved note glides an octave in half a second, with no click or gap" {
  var synth = sounding([tone_of(a3, sine(1))])
  before = keep_playing(edit synth, [tone_of(a3, sine(1))], 0.025)
  glide = keep_playing(edit synth, [tone_of(a4, sine(1))], 0.5)
  after = keep_playing(edit synth, [tone_of(a4, sine(1))], 0.2)
  rising = pitches_of(glide)
  expect 220.0 < rising[0] < 225.0 and pitches_of(glide[11_000..])[0].is_near(330.0, 2.5)
  for i in 1..rising.size { expect rising[i - 1] < rising[i] < 440.0 }
  expect is_steady_at(pitches_of(after), 440.0) and synth.voices.size == 1

  // The sine wave itself moves by up to 0.0079 in a sample.
  heard = before + glide + after
  for i in 1..heard.size { expect (heard[i] - heard[i - 1]).abs() < 0.0079 }
  for part in heard.chunks(220) { expect peak(part) > 0.124 }
}

test "a note that's moved down and soon up again turns back from the pitch that it had reached" {
  var synth = sounding([tone_of(a4, sine(1))])
  falling = pitches_of(keep_playing(edit synth, [tone_of(a3, sine(1))], 0.2))
  back = pitches_of(keep_playing(edit synth, [tone_of(a4, sine(1))], 0.5))
  expect falling[falling.size - 1].is_near(352.0, 2.0) and back[0].is_near(352.0, 2.0)
  for i in 1..back.size { expect back[i - 1] < back[i] < 440.0 }
  expect is_steady_at(pitches_of(keep_playing(edit synth, [tone_of(a4, sine(1))], 0.1)), 440.0)
}

test "a note that can't move never wavers, while another glides down beside it" {
  d2 = tone_of(38, sine(1))
  var alone = sounding([d2]), together = sounding([d2, tone_of(48, sine(1), arm: far_right)])
  heard = keep_playing(edit together, [d2, tone_of(36, sine(1), arm: far_right)], 0.6)
  for i, sample in keep_playing(edit alone, [d2], 0.6) { expect heard[i].is_near(sample, 1e-12) }
}

test "a note that moves to another's old name glides there on its own arm" {
  var synth = sounding([tone_of(a2, sine(1)), tone_of(a3, sine(1), arm: far_right)])
  moved: List<Tone> = [tone_of(a3, sine(1)), tone_of(a4, sine(1), arm: far_right)]
  expect 110.0 < pitches_of(keep_playing(edit synth, moved, 0.5))[0] < 115.0
  expect is_steady_at(pitches_of(keep_playing(edit synth, moved, 0.1)), 220.0)
  expect synth.voices.size == 2
}

test "a new note on a moved note's old key starts at its own pitch, while that one glides away" {
  nudged = Tone { ..tone_of(a3, sine(1), arm: far_right), pitch: Tuning {}.pitch(a3, -7) }
  moved = Tone { ..nudged, note: a4, pitch: Tuning {}.pitch(a4, -7) }
  var synth = sounding([nudged])
  heard = keep_playing(edit synth, [tone_of(a3, sine(1)), moved], 0.3)
  expect is_steady_at(pitches_of(heard[3000..]), 220.0)
}

test "a new note an octave from its arm's last one doesn't glide" {
  var synth = sounding([tone_of(a3, wave.silence)])
  heard = keep_playing(edit synth, [Tone { ..tone_of(a4, sine(1)), turn: 2 }], 0.3)
  expect is_steady_at(pitches_of(heard[3000..]), 440.0)
}

test "a note on a still arm is exactly silent, however it's moved" {
  var synth = new_synth()
  for note in [50, 62, 74, 62] {
    expect peak(keep_playing(edit synth, [tone_of(note, wave.silence)], 0.3)) == 0.0
  }
}

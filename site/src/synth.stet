// Turns waves into samples. This runs on the browser's audio thread.
import math { pi }
import ./arm { weight_count }
import ./glide { Glide, Length, Samples, Stride, cycle }
import ./holds { ArmIndex, arm_count }
import ./notes { Note }
import ./wave { Wave, steps_in_cycle }

// A held note, its arm, which of that arm's turns this is, its pitch in hertz, and the arm's wave
// just now.
pub data Tone { note: Note, arm: ArmIndex, turn: Int, pitch: F64, wave: Wave }

// The arms move a frame at a time, and a voice takes this long to go from one wave to the next.
const blend_seconds = 0.04
const attack_seconds = 0.06
const release_seconds = 0.35

// A held note takes this long to go from one pitch to the next.
const glide_seconds = 0.5

// Each of the eight voices has this share of full volume.
const headroom = 0.125

type Share = F64 where 0.0 <= it <= 1.0

// Where each arm is heard, from 0 on the left to 1 on the right.
type Pans = [Share; arm_count]

fn spread_evenly() -> Pans {
  var pans: Pans = [0.0; arm_count]
  for index in 0..arm_count { pans[index] = 0.2 + 0.6 * F64(index) / F64(arm_count - 1) }

  pans
}

data Voice {
  note: Note,
  arm: ArmIndex,
  turn: Int,
  pitch: Glide,
  phase: Int = 0,
  from: Wave = wave.silence,
  to: Wave = wave.silence,
  // How many samples it takes to go from one wave to the other, and how many of them are left.
  blend_length: Length,
  blend_left: Samples = 0,
  volume: Share = 0.0,
  is_held: Bool = true,
}

pub type Synth { sample_rate: F64, pans: Pans, voices: List<Voice> = [] }
  // No glide has more than `glide_seconds` left, and a note that has been let go doesn't glide.
  claim every voice in @voices {
    voice.pitch.left <= if voice.is_held { length_of(glide_seconds, @sample_rate) } else { 0 }
  }
  // No blend has more than `blend_seconds` left.
  claim every voice in @voices {
    voice.blend_left <= voice.blend_length == length_of(blend_seconds, @sample_rate)
  }
  // No two voices are for the same turn of the same arm.
  claim every i, a in @voices {
    every j, b in @voices { i == j or a.arm != b.arm or a.turn != b.turn }
  }
  // An arm is always heard from the same place.
  claim every method { identical(@pans, old @pans) }

pub fn Synth.new(sample_rate: F64, pans: Pans = spread_evenly()) -> Synth {
  claim result.voices.is_empty()

  Synth { sample_rate, pans }
}

pub spec fn has_each_note_and_arm_once(tones: [Tone]) -> Bool {
  every i, a in tones {
    every j, b in tones { i == j or (a.note != b.note and a.arm != b.arm) }
  }
}

spec fn sings(voice: Voice, tone: Tone, sample_rate: F64) -> Bool {
  voice.is_held
    and voice.note == tone.note
    and voice.arm == tone.arm
    and voice.turn == tone.turn
    and voice.pitch.to == stride_of(tone.pitch, sample_rate)
    and identical(voice.to, tone.wave)
}

spec fn is_retuned(before: Voice, after: Voice, tone: Tone, sample_rate: F64) -> Bool {
  sings(after, tone, sample_rate)
    and if after.pitch.to == before.pitch.to {
      after.pitch == before.pitch
    } else {
      after.pitch.left == length_of(glide_seconds, sample_rate)
    }
}

// Plays these tones from now on, and lets any others fade.
pub fn Synth.play(edit self, tones: [Tone]) {
  proved require has_each_note_and_arm_once(tones)

  // Each tone has a held voice with its wave and its pitch, and no other voice is held.
  claim every tone in tones {
    any voice in @voices { sings(voice, tone, @sample_rate) }
  }

  claim every voice in @voices {
    not voice.is_held or (any tone in tones { sings(voice, tone, @sample_rate) })
  }

  // No note is heard twice over.
  claim every i, a in @voices {
    every j, b in @voices { i == j or not a.is_held or not b.is_held or a.note != b.note }
  }

  // No voice that was sounding is cut off, or jumps to another pitch or place in its cycle.
  claim @voices.size >= old @voices.size
  claim every i, before in old @voices {
    @voices[i].arm == before.arm
      and @voices[i].pitch.stride() == before.pitch.stride()
      and @voices[i].phase == before.phase
      and @voices[i].volume == before.volume
  }

  // A voice changes its note only when that note is moved.
  claim every i, before in old @voices {
    @voices[i].note == before.note or (any tone in tones { before.plays(tone) })
  }

  // Sending the same wave again doesn't put off the end of a blend.
  claim every i, before in old @voices {
    @voices[i].to != before.to or @voices[i].blend_left == before.blend_left
  }

  // A held note glides for `glide_seconds` if its pitch has changed, and is otherwise undisturbed.
  claim every i, before in old @voices {
    every tone in tones {
      not before.plays(tone) or is_retuned(before, @voices[i], tone, @sample_rate)
    }
  }

  // A new note starts at its own pitch.
  claim every i, voice in @voices {
    voice.pitch.left == 0 or (i < old @voices.size and voice.turn == old @voices[i].turn)
  }

  // Retuning never makes a still arm's voice sound.
  claim every i, before in old @voices {
    not is_silent(before) or @voices[i].to != before.to or is_silent(@voices[i])
  }

  // A note that starts on a still arm is silent from its first sample.
  claim every i in old @voices.size..@voices.size {
    not is_flat(@voices[i].to) or is_silent(@voices[i])
  }

  for edit voice in @voices {
    voice.is_held = false
    if not tones.any(tone => voice.plays(tone)) { voice.pitch = Glide.steady(voice.pitch.stride()) }
  }

  for done, tone in tones {
    invariant every voice in @voices {
      not voice.is_held or (any earlier in 0..done { sings(voice, tones[earlier], @sample_rate) })
    }

    invariant every i, before in old @voices {
      @voices[i].is_held
        or (identical(@voices[i].to, before.to)
          and identical(@voices[i].from, before.from)
          and @voices[i].blend_left == before.blend_left
          and @voices[i].turn == before.turn)
    }

    invariant every i in old @voices.size..@voices.size {
      @voices[i].is_held and (not is_flat(@voices[i].to) or @voices[i].blend_left == 0)
    }

    invariant every i, before in old @voices {
      @voices[i].to != before.to or identical(@voices[i].from, before.from)
    }

    // A voice that goes on with its note is left alone until that note's tone comes.
    invariant every i, before in old @voices {
      every at, its_tone in tones {
        if before.plays(its_tone) and at < done {
          is_retuned(before, @voices[i], its_tone, @sample_rate)
        } else if before.plays(its_tone) {
          @voices[i].plays(its_tone) and @voices[i].pitch == before.pitch
        }
      }
    }

    // Only such a voice can be gliding.
    invariant every i, voice in @voices {
      voice.pitch.left == 0
        or (i < old @voices.size
          and voice.turn == old @voices[i].turn
          and (any its_tone in tones { voice.plays(its_tone) }))
    }

    stride = stride_of(tone.pitch, @sample_rate)
    at = voice_for(@voices, tone, stride) else @voices.size
    if at == @voices.size {
      blend_length = length_of(blend_seconds, @sample_rate)
      @voices.push(Voice {
        note: tone.note,
        arm: tone.arm,
        turn: tone.turn,
        pitch: Glide.steady(stride),
        blend_length,
      })
    }

    @voices[at].note = tone.note
    @voices[at].turn = tone.turn
    @voices[at].pitch.head_for(stride, length_of(glide_seconds, @sample_rate))
    @voices[at].follow(tone.wave)
    prove sings(@voices[at], tone, @sample_rate)
  }
}

// Adds the next samples to a silent block, in which left and right take turns.
pub fn Synth.fill(edit self, edit block: [F32]) {
  // Only `play` changes which notes are held, their waves and the pitches that they're heading for.
  claim every tone: Tone {
    (any voice in @voices { sings(voice, tone, @sample_rate) })
      == (any voice in old @voices { sings(voice, tone, @sample_rate) })
  }

  // Silent voices add nothing.
  claim if (every voice in old @voices { is_silent(voice) }) { is_unchanged(block, old block) }

  // Each voice reads on at its own pitch, and its glide and its blend run out.
  claim every voice in @voices {
    any before in old @voices { has_advanced(before, voice, block.size / 2) }
  }

  for edit voice in @voices {
    voice.add_to(edit block, @pans[voice.arm], 1.0 / @sample_rate)
  }

  @voices.retain(voice => voice.is_held or voice.volume > 0.0)
}

fn stride_of(pitch: F64, sample_rate: F64) -> Stride {
  // Rounding puts no note out of tune, at any sample rate that a browser has.
  claim if 0.0 <= pitch <= 1000.0 and 3000.0 <= sample_rate <= 768_000.0 {
    (F64(result) * sample_rate / F64(cycle) - pitch).abs() <= 0.0005
  }

  (pitch / sample_rate * F64(cycle)).round().to_int_clamped(0, cycle)
}

fn length_of(seconds: F64, sample_rate: F64) -> Length {
  (seconds * sample_rate).round().to_int_clamped(1, cycle)
}

// A note that's let go and soon held again takes up its fading voice, since two at one pitch could
// cancel out. But if it's now on another arm or at another pitch, it needs a new one.
fn voice_for(voices: [Voice], tone: Tone, stride: Stride) -> Int? {
  if voices.find_where(voice => voice.plays(tone)) is some(own) { return own }
  voices.find_where(it => it.note == tone.note and it.arm == tone.arm and it.pitch.to == stride)
}

// This goes by the arm and its turn, so a note that's moved by an octave keeps its voice.
fn Voice.plays(self, tone: Tone) -> Bool { @arm == tone.arm and @turn == tone.turn }

fn Voice.follow(edit self, latest: Wave) {
  // A new shape doesn't disturb the reading.
  claim @note == old @note and @pitch == old @pitch and @phase == old @phase
  claim @arm == old @arm and @turn == old @turn and @volume == old @volume
  claim @is_held and identical(@to, latest)
  claim @blend_length == old @blend_length
  claim @blend_left == if latest == old @to { old @blend_left } else { @blend_length }

  // Waves come faster than a blend ends, so if each one began a new blend, a still arm's voice
  // would get ever quieter and never be silent.
  if latest != @to {
    for weight in 0..weight_count { @from[weight] = @mix(@from[weight], @to[weight]) }
    @blend_left = @blend_length
  }

  @to = latest
  @is_held = true
}

fn Voice.add_to(edit self, edit block: [F32], pan: Share, sample_seconds: F64) {
  // The outline is read at the voice's pitch, whatever its shape.
  claim has_advanced(old self, self, block.size / 2)
  claim if is_silent(old self) { is_unchanged(block, old block) }

  (left, right) = shares_of(pan)
  swell = sample_seconds / if @is_held { attack_seconds } else { -release_seconds }
  for frame in 0..block.size / 2 {
    sample = @sample()
    block[2 * frame] = added(block[2 * frame], sample, @volume, left)
    block[2 * frame + 1] = added(block[2 * frame + 1], sample, @volume, right)
    @phase = (@phase + @pitch.stride()).floor_mod(cycle)
    @pitch.advance()
    @blend_left = max(@blend_left - 1, 0)
    @volume = (@volume + swell).clamp(0.0, 1.0)
  }
}

fn added(total: F32, sample: F64, volume: Share, side: Share) -> F32 {
  claim if sample == 0.0 and is_a_level(total) { result == total }

  total + F32(sample * volume * volume * headroom * side)
}

// How much of a voice goes to the left, and how much to the right.
fn shares_of(pan: Share) -> (Share, Share) { ((pan * pi / 2.0).cos(), (pan * pi / 2.0).sin()) }

// Whether `after` is the same voice, that many samples later.
spec fn has_advanced(before: Voice, after: Voice, samples: Int) -> Bool {
  after.note == before.note
    and after.arm == before.arm
    and after.turn == before.turn
    and after.is_held == before.is_held
    and glide.is_later(before.pitch, after.pitch, samples)
    and after.blend_length == before.blend_length
    and identical(after.to, before.to)
    and after.phase.floor_mod(cycle)
      == (before.phase + glide.travel(before.pitch, samples)).floor_mod(cycle)
    and after.blend_left == max(before.blend_left - samples, 0)
}

spec fn is_flat(levels: Wave) -> Bool {
  every weight in 0..weight_count { levels[weight] == 0.0 }
}

// Whether a voice has a straight arm's wave, and nothing is left of an earlier one.
spec fn is_silent(voice: Voice) -> Bool {
  is_flat(voice.to) and (voice.blend_left == 0 or is_flat(voice.from))
}

// Full volume is 1, so this leaves out no sample that means anything.
spec fn is_a_level(sample: F32) -> Bool { -1e30 <= sample <= 1e30 }

spec fn is_unchanged(block: [F32], before: [F32]) -> Bool {
  block.size == before.size
    and (every i in 0..block.size { not is_a_level(before[i]) or block[i] == before[i] })
}

fn Voice.sample(self) -> F64 {
  claim if is_silent(self) { result == 0.0 }

  place = @phase * steps_in_cycle
  step = place / cycle
  part = F64(place % cycle) / F64(cycle)
  between(@level(step - 1), @level(step), @level(step + 1), @level(step + 2), part)
}

// The level part of the way from b to c, along a smooth curve. Straight lines would add a buzz.
fn between(a: F64, b: F64, c: F64, d: F64, t: F64) -> F64 {
  claim if a == 0.0 and b == 0.0 and c == 0.0 and d == 0.0 and t.abs() <= 1.0 { result == 0.0 }

  b + 0.5 * t * (c - a + t * (2.0 * a - 5.0 * b + 4.0 * c - d + t * (3.0 * (b - c) + d - a)))
}

fn Voice.level(self, step: Int) -> F64 {
  claim if is_silent(self) { result == 0.0 }

  @mix(wave.level_at(@from, step), wave.level_at(@to, step))
}

fn Voice.mix(self, earlier: F64, later: F64) -> F64 {
  if @blend_left == 0 { return later }
  share = F64(@blend_left) / F64(@blend_length)
  earlier * share + later * (1.0 - share)
}

const pure_words = "1/1 16/15 9/8 6/5 5/4 4/3 45/32 3/2 8/5 5/3 9/5 15/8"
const harmonic_words = "1/1 17/16 9/8 19/16 5/4 21/16 11/8 3/2 13/8 27/16 7/4 15/8"

const semitone = 1.0594630943592953
const cent = 1.0005777895065548

fn fraction(word: Str) -> F64 {
  (over, under) = word.cut('/')
  (over.to_float() else panic("no numerator")) / (under?.to_float() else panic("no denominator"))
}

// The rules as README.md words them, counting one key at a time.
fn model_pitch(tuning: Tuning, note: Int) -> F64 {
  var below = note
  if tuning.scale != :equal {
    while below % 12 != tuning.root { below -= 1 }
  }

  words = if tuning.scale == :pure { pure_words } else { harmonic_words }
  F64(tuning.concert_a) * semitone.powi(below - 69) * fraction(words.words().list()[note - below])
}

fn pitches(tuning: Tuning, chord: [Note]) -> Text {
  chord.map(note => tuning.pitch(note, 0).to_fixed(2)).join(" ")
}

test "every note of every tuning has the pitch that the rules give" {
  scale = each(Scale.equal, Scale.pure, Scale.harmonic)
  for concert_a in 415..=466 {
    for root in 0..12 {
      tuning = Tuning { concert_a, root, scale }
      for note in 36..=76 {
        expect tuning.pitch(note, 0).is_near(model_pitch(tuning, note), 1e-9)
      }
    }
  }
}

test "a nudge moves any note by that many cents" (tuning: Tuning, note: Note) {
  for nudge in -50..=50 {
    expect tuning.pitch(note, nudge).is_near(model_pitch(tuning, note) * cent.powi(nudge), 1e-9)
  }
}

test "the starting tuning is exactly equal temperament at 440" {
  expect Tuning {}.pitch(69, 0) == 440.0 and Tuning {}.pitch(45, 0) == 110.0
  expect Tuning {}.pitch(60, 0).is_near(261.626, 0.001)
  for note in 36..=76 {
    expect Tuning {}.pitch(note, 0) == 440.0 * (F64(note - 69) / 12.0).exp2()
  }
}

test "the root has exactly its Equal pitch, so a change of scale leaves it alone" (
  tuning: Tuning,
  note: Note,
  nudge: Cents,
) {
  rooted = Tuning { ..tuning, root: note % 12 }
  expect rooted.pitch(note, nudge) == Tuning { ..tuning, scale: :equal }.pitch(note, nudge)
}

test "a note an octave up has the same ratio and twice the pitch, with any tuning and nudge" (
  tuning: Tuning,
  nudge: Cents,
) {
  for note in 36..=64 {
    expect tuning.ratio(note + 12) == tuning.ratio(note)
    expect tuning.pitch(note + 12, nudge).is_near(2.0 * tuning.pitch(note, nudge), 1e-9)
  }
}

test "Dusk and Dawn have the pitches that were worked out by hand" {
  dusk: List<Note> = [50, 53, 57, 60, 64]
  expect pitches(Tuning { root: 7 }, dusk) == "146.83 174.61 220.00 261.63 329.63"
  expect pitches(Tuning { scale: :pure }, dusk) == "146.83 176.20 220.25 264.30 330.37"
  expect pitches(Tuning { root: 0, scale: :pure }, [48, 55, 59, 62])
    == "130.81 196.22 245.27 294.33"
}

test "a note's root may be below the piano" {
  tuning = Tuning { concert_a: 432, root: 9, scale: :harmonic }
  expect tuning.ratio(36) == (19, 16) and tuning.pitch(36, 0) == 64.125
}

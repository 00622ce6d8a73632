// The pitch of each note.
import json { Json }
import ./notes { Note, PitchClass }

// The pitch of A4 in equal temperament, in hertz.
pub type ConcertA = Int where 415 <= it <= 466

// How far a note is nudged from its tuned pitch, in hundredths of a semitone.
pub type Cents = Int where -50 <= it <= 50

pub table Scale | label: Str {
  equal         | "Equal"
  pure          | "Pure"
  harmonic      | "Harmonic"
}

pub Scale is Json

// The root starts at D.
pub data Tuning { concert_a: ConcertA = 440, root: PitchClass = 2, scale: Scale = :equal }
pub Tuning is Json

// A numerator and a denominator.
pub type Ratio = (Int, Int)

// These are for 0 to 11 semitones above the root.
const pure_ratios: [Ratio; 12] = [
  (1, 1), (16, 15), (9, 8), (6, 5), (5, 4), (4, 3),
  (45, 32), (3, 2), (8, 5), (5, 3), (9, 5), (15, 8),
]

const harmonic_ratios: [Ratio; 12] = [
  (1, 1), (17, 16), (9, 8), (19, 16), (5, 4), (21, 16),
  (11, 8), (3, 2), (13, 8), (27, 16), (7, 4), (15, 8),
]

const a4 = 69

// The nearest root that isn't above the note. It may be below the piano's range.
fn Tuning.root_below(self, note: Note) -> Int {
  claim result % 12 == @root and note - 12 < result <= note

  note - (note - @root) % 12
}

// The note's pitch as a multiple of that root's.
pub fn Tuning.ratio(self, note: Note) -> Ratio? {
  claim (result is none) == (@scale == :equal)
  claim if result is some((over, under)) {
    0 < under <= over < 2 * under and (over == under) == (note % 12 == @root)
  }

  semitones = note - @root_below(note)
  match @scale {
    :equal => none
    :pure => pure_ratios[semitones]
    :harmonic => harmonic_ratios[semitones]
  }
}

// How many times a second the note reads its arm.
pub fn Tuning.pitch(self, note: Note, nudge: Cents) -> F64 {
  tuned = match @ratio(note) {
    some((over, under)) => @equal_pitch(@root_below(note)) * F64(over) / F64(under)
    none => @equal_pitch(note)
  }

  tuned * (F64(nudge) / 1200.0).exp2()
}

fn Tuning.equal_pitch(self, note: Int) -> F64 { F64(@concert_a) * (F64(note - a4) / 12.0).exp2() }

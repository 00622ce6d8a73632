// Some drones to start from.
import ./keys { Octave }
import ./notes { Note, PitchClass }

pub table Chord | label: Str | semitones_above_c: [Int] {
  fifths        | "Fifths"   | [2, 9, 14]
  dusk          | "Dusk"     | [2, 5, 9, 12, 16]
  dawn          | "Dawn"     | [0, 7, 11, 14, 16]
}

pub fn Chord.notes(self, octave: Octave) -> List<Note> {
  @semitones_above_c.map(
    semitones => Note.of(12 * (octave + 1) + semitones) else panic("a chord fits the piano")
  )
}

pub fn Chord.root(self) -> PitchClass {
  (@semitones_above_c.min() else panic("a chord has notes")) % 12
}

test "every chord's notes are on the piano, where they can be let go" (
  chord: Chord,
  octave: Octave,
) {
  for note in chord.notes(octave) { expect keys.in_octave(octave).any(key => key.note == note) }
}

// The piano keys, and the computer keys that play them.
import ./notes { Note }

// The octave in which the keyboard starts.
pub type Octave = Int where 2 <= it <= 4

// `code` names a place on the computer's keyboard, so the piano keeps its shape in any layout.
pub data Key { code: Text, letter: Text, note: Note }

const letters = "AWSEDFTGYHUJKOLP;"

// From left to right.
pub fn in_octave(octave: Octave) -> List<Key> {
  List.filled_by(letters.size, semitones => {
    letter = letters[semitones..semitones + 1]
    code = if letter == ";" { "Semicolon" } else { "Key{letter}" }
    Key { code, letter, note: 12 * (octave + 1) + semitones }
  })
}

pub fn note_for(code: Str, octave: Octave) -> Note? {
  in_octave(octave).first_where(key => key.code == code)?.note
}

expect note_for("KeyA", 2) == 36 and note_for("KeyW", 3) == 49 and note_for("Semicolon", 4) == 76
expect note_for("KeyQ", 3) is none

// The notes that can be played.

// A note is its MIDI number, from C2 to E5.
pub type Note = Int where 36 <= it <= 76

// A note's name without its octave, in semitones above C.
pub type PitchClass = Int where 0 <= it < 12

// The two ways to move a note by an octave.
pub table Direction | semitones: Int {
  down              | -12
  up                | 12
}

pub const names: [Str; 12] = ["C", "C♯", "D", "D♯", "E", "F", "F♯", "G", "G♯", "A", "A♯", "B"]

pub fn name(note: Note) -> Text { "{names[note % 12]}{note / 12 - 1}" }

pub fn is_sharp(note: Note) -> Bool { note % 12 is 1 | 3 | 6 | 8 | 10 }

// The note's color, in degrees. Notes a fifth apart are neighbors, so a calm chord has kindred
// colors.
pub fn hue(note: Note) -> Int { (note * 7 % 12 * 30 + 110) % 360 }

expect name(36) == "C2" and name(61) == "C♯4" and name(76) == "E5"
expect is_sharp(49) and not is_sharp(52) and not is_sharp(53)
expect hue(50) == 170 and hue(62) == 170 and hue(57) == 200

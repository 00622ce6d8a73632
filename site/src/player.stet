// The notes that are being held, and what's holding them.
import ./chords { Chord }
import ./holds { Holds }
import ./keys { Octave }
import ./notes { Note }
import ./sea

pub var held = Holds()
pub var octave: Octave = 3

// The computer keys that are down, by their codes. Each remembers its note, since the octave may
// change before it comes up. Any other held note stays until it's let go.
var typed = Map<Text, Note>()

pub live next_arm = @held.next_arm(sea.motions)
pub live is_holding = @held.owners.any(owner => owner is not none)
pub live was_refused = explain_refusal.running and @next_arm is none

// Holds a note until it's toggled again.
pub fn toggle(note: Note) {
  if @held.has(note) { release(note) } else { _ = hold(note) }
}

pub fn key_down(code: Str, note: Note) {
  key_up(code)
  if hold(note) { @typed[code] = note }
}

pub fn key_up(code: Str) {
  note = @typed.swap_remove(code) else return
  if not @typed.any((_, other) => other == note) { release(note) }
}

pub fn lift_all_keys() {
  for code in @typed.keys() { key_up(code) }
}

pub fn release_all() {
  @held = Holds()
  @typed = Map()
}

// Holds just this chord's notes, and flicks their arms so that it's heard at once.
pub fn play_chord(chord: Chord) {
  release_all()
  for note in chord.notes(@octave) { _ = hold(note) }
  for index, owner in @held.owners {
    if owner is not none { sea.use_on(index, :flick) }
  }
}

pub fn shift_octave(by: Int) { @octave = Octave.of(@octave + by) else return }

fn hold(note: Note) -> Bool {
  if @held.hold(note, sea.motions) { return true }
  explain_refusal()
  false
}

fn release(note: Note) {
  @held.release(note)
  @typed.retain((_, other) => other != note)
}

// The page says why a note wasn't played for as long as this runs.
action explain_refusal() {
  restart if running

  await sleep(4s)
}

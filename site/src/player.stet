// The notes that are being held, and what's holding them.
import ./chords { Chord }
import ./keys { Octave }
import ./notes { Direction, Note }
import ./piano { Piano }
import ./sea
import ./tuner
import ./tuning { Cents }

var keyboard = Piano()
pub var octave: Octave = 3

pub live held = @keyboard.held
pub live next_arm = @held.next_arm(sea.motions)
pub live is_holding = @held.owners.any(owner => owner is not none)
pub live was_refused = explain_refusal.running and @next_arm is none

// Holds a note until it's toggled again.
pub fn toggle(note: Note) {
  if @held.has(note) { @keyboard.release(note) } else { keep_on(note) }
}

pub fn key_down(code: Str, note: Note) {
  if not @keyboard.key_down(code, note, sea.motions) { explain_refusal() }
}

pub fn key_up(code: Str) { @keyboard.key_up(code) }

pub fn lift_all_keys() { @keyboard.lift_all_keys() }

pub fn nudge(note: Note, cents: Cents) { @keyboard.nudge(note, cents) }

pub fn release(note: Note) { @keyboard.release(note) }

pub fn release_all() { @keyboard.keep_only([], sea.motions) }

// Holds just this chord's notes, over its root, and flicks their arms so that it's heard at once.
pub fn play_chord(chord: Chord) {
  tuner.set_root(chord.root())
  @keyboard.keep_only(chord.notes(@octave), sea.motions)
  for index, owner in @held.owners {
    if owner is not none { sea.use_on(index, :flick) }
  }
}

pub fn move_drone(direction: Direction) { @keyboard.move(direction) }

pub fn shift_octave(by: Int) { @octave = Octave.of(@octave + by) else return }

fn keep_on(note: Note) {
  if not @keyboard.keep_on(note, sea.motions) { explain_refusal() }
}

// The page says why a note wasn't played for as long as this runs.
action explain_refusal() {
  restart if running

  await sleep(4s)
}

// The notes that are held, and the computer keys that are holding some of them.
import ./holds { ArmIndex, Holds, arm_count }
import ./notes { Direction, Note }
import ./tuning { Cents }

type Motions = [Int; arm_count]

pub type Piano {
  pub readonly held: Holds = Holds(),
  // The keys that are holding notes, by their codes. Each remembers its note, since the octave may
  // change before it comes up. Any other held note is kept on.
  typed: Map<Text, Note> = Map(),
}
  // The note that a key is holding has an arm.
  claim every _, note in @typed { owns_an_arm(@held, note) }
  // For as long as a note is held, it stays on the same arm. These claims know a note by its name,
  // so `move` has its own.
  claim every method except [key_down, move] { stay_put(old @held, @held) }
  // A nudge lasts for as long as its note is held, and no other note gets it.
  claim every method except [nudge, key_down, move] {
    every arm in 0..arm_count { @held.nudges[arm] == nudge_left(old @held, @held, arm) }
  }
  // A note that goes on being held stays in its turn, and so keeps its voice.
  claim every method except [key_down] {
    every arm in 0..arm_count {
      @held.owners[arm] != old @held.owners[arm] or @held.turns[arm] == old @held.turns[arm]
    }
  }
  // A note that's kept on stays on, whatever the keys do, until it's let go on purpose.
  claim every method except [release, keep_only, move] {
    every arm in 0..arm_count {
      if old @held.owners[arm] is some(note) and not is_typed(old @typed, note) {
        @held.owners[arm] == some(note) and not is_typed(@typed, note)
      }
    }
  }

spec fn is_typed(typed: Map<Text, Note>, note: Note) -> Bool {
  any _, its_note in typed { its_note == note }
}

spec fn owns_an_arm(held: Holds, note: Note) -> Bool {
  any arm in 0..arm_count { held.owners[arm] == some(note) }
}

spec fn stay_put(before: Holds, after: Holds) -> Bool {
  every arm in 0..arm_count {
    if before.owners[arm] is some(note) and owns_an_arm(after, note) {
      after.owners[arm] == some(note)
    }
  }
}

spec fn nudge_left(before: Holds, after: Holds, arm: ArmIndex) -> Int {
  if after.owners[arm] == before.owners[arm] { before.nudges[arm] } else { 0 }
}

// Whether this key is down, and is the only one on this note.
spec fn is_last_key(typed: Map<Text, Note>, code: Str, note: Note?) -> Bool {
  note is not none
    and typed.get(code) == note
    and (every other, its_note in typed { other == code or some(its_note) != note })
}

pub fn Piano.new() -> Piano {
  claim result.typed.is_empty()
  claim every owner in result.held.owners { owner is none }

  Piano {}
}

// Holds a note until it's released. Returns false if there's no arm for it.
pub fn Piano.keep_on(edit self, note: Note, motions: Motions) -> Bool {
  claim identical(@typed, old @typed)
  claim result == owns_an_arm(@held, note)
  claim is_given_an_arm(old @held, @held, note, motions)

  @held.hold(note, motions)
}

// A note that had no arm takes the next one, if there is one, and nothing else changes.
spec fn is_given_an_arm(before: Holds, after: Holds, note: Note, motions: Motions) -> Bool {
  every arm in 0..arm_count {
    is_taken = not owns_an_arm(before, note) and before.next_arm(motions) == some(arm)
    after.owners[arm] == if is_taken { some(note) } else { before.owners[arm] }
  }
}

// Lets go of a note, even if keys are down on it.
pub fn Piano.release(edit self, note: Note) {
  claim every arm in 0..arm_count {
    @held.owners[arm]
      == if old @held.owners[arm] == some(note) { none } else { old @held.owners[arm] }
  }

  claim every code, other in old @typed {
    @typed.get(code) == if other == note { none } else { some(other) }
  }

  @held.release(note)
  @typed.retain((_, other) => other != note)
}

pub fn Piano.nudge(edit self, note: Note, cents: Cents) {
  claim @held.owners == old @held.owners and identical(@typed, old @typed)
  claim every arm in 0..arm_count {
    @held.nudges[arm] == if @held.owners[arm] == some(note) { cents } else { old @held.nudges[arm] }
  }

  @held.nudge(note, cents)
}

// Moves the drone by an octave. A key that's holding a note goes on holding it.
pub fn Piano.move(edit self, direction: Direction) {
  claim holds.is_moved(old @held, @held, direction)
  claim (@held.owners != old @held.owners) == old @held.can_move(direction)

  // Each key is on the same arm as before, so no note is left stuck, and no kept one gains a key.
  claim every code, _ in @typed { (old @typed).has(code) }
  claim every code, note in old @typed {
    every arm in 0..arm_count {
      old @held.owners[arm] != some(note) or @typed.get(code) == @held.owners[arm]
    }
  }

  claim every arm in 0..arm_count {
    if old @held.owners[arm] is some(before) and @held.owners[arm] is some(after) {
      is_typed(@typed, after) == is_typed(old @typed, before)
    }
  }

  for _, edit note in @typed { note = @held.destination(note, direction) }

  prove every code, note in old @typed {
    @typed.get(code) == some(@held.destination(note, direction))
  }

  @held.move(direction)
}

// Keeps just these notes on, and lets go of any others.
pub fn Piano.keep_only(edit self, chord: [Note], motions: Motions) {
  claim @typed.is_empty()
  claim every arm in 0..arm_count {
    if @held.owners[arm] is some(note) { chord.has(note) }
  }

  // None is left out while there's an arm for it.
  claim every note in chord {
    owns_an_arm(@held, note) or (every arm in 0..arm_count { @held.owners[arm] is not none })
  }

  // A note that was already held goes on from the same arm.
  claim every arm in 0..arm_count {
    if old @held.owners[arm] is some(note) and chord.has(note) { @held.owners[arm] == some(note) }
  }

  @typed.clear()
  for arm in 0..arm_count {
    if @held.owners[arm] is some(note) and not chord.has(note) { @held.release(note) }
  }

  for note in chord { _ = @held.hold(note, motions) }
}

// Holds a note until this key comes up, unless it's kept on already. Returns false if there's no
// arm for it.
pub fn Piano.key_down(edit self, code: Str, note: Note, motions: Motions) -> Bool {
  claim result == owns_an_arm(@held, note)
  spec was_kept_on = owns_an_arm(old @held, note) and not is_typed(old @typed, note)
  claim @typed.get(code) == if result and not was_kept_on { some(note) } else { none }
  claim every other, its_note in old @typed { other == code or @typed.get(other) == its_note }
  claim every other, _ in @typed { other == code or (old @typed).has(other) }
  claim if not (old @typed).has(code) { is_given_an_arm(old @held, @held, note, motions) }

  // A key that goes down twice must have come up unheard. Only its own note can lose its arm.
  claim every arm in 0..arm_count {
    owner = old @held.owners[arm]
    owner is none or @held.owners[arm] == owner or is_last_key(old @typed, code, owner)
  }

  // That note loses its nudge too, and any other keeps its own.
  claim every arm in 0..arm_count {
    is_let_go = is_last_key(old @typed, code, old @held.owners[arm])
    @held.nudges[arm] == if is_let_go { 0 } else { old @held.nudges[arm] }
  }

  @key_up(code)
  if @held.has(note) and not @typed.any((_, other) => other == note) { return true }
  if not @keep_on(note, motions) { return false }
  @typed[code] = note
  true
}

pub fn Piano.key_up(edit self, code: Str) {
  claim not @typed.has(code)
  claim every other, note in old @typed { other == code or @typed.get(other) == note }
  claim every other, _ in @typed { (old @typed).has(other) }

  // A note is let go just when the last of its keys comes up, so none is cut short or left stuck.
  claim every arm in 0..arm_count {
    owner = old @held.owners[arm]
    @held.owners[arm] == if is_last_key(old @typed, code, owner) { none } else { owner }
  }

  note = @typed.swap_remove(code) else return
  if not @typed.any((_, other) => other == note) { @held.release(note) }
}

pub fn Piano.lift_all_keys(edit self) {
  claim @typed.is_empty()

  // The notes that keys were holding are let go, and those that were kept on stay.
  claim every arm in 0..arm_count {
    owner = old @held.owners[arm]
    was_typed = any _, note in old @typed { some(note) == owner }
    @held.owners[arm] == if was_typed { none } else { owner }
  }

  for _, note in @typed { @held.release(note) }
  @typed.clear()
}

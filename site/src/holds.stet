// Which note owns which arm, and how far it's nudged.
import ./notes { Direction, Note }
import ./tuning { Cents }

pub const arm_count = 8

// The arms are numbered from the left.
pub type ArmIndex = Int where 0 <= it < arm_count

// A note is held just when it's the owner of an arm, so it can't be held without one, and an arm
// has no room for a second.
pub type Holds {
  pub readonly owners: [Note?; arm_count],
  pub readonly nudges: [Cents; arm_count] = [0; arm_count],
  // How many times each arm has been taken. This tells a note that has been let go and held again
  // from one that was held throughout.
  pub readonly turns: [Int; arm_count] = [0; arm_count],
}
  // A free arm has no nudge to pass on.
  claim every arm in 0..arm_count { @owners[arm] is not none or @nudges[arm] == 0 }
  // An arm starts a new turn just when it gets a note. One that's moved is still in its turn.
  claim every method except [move] {
    every arm in 0..arm_count {
      is_taken = @owners[arm] is not none and @owners[arm] != old @owners[arm]
      @turns[arm] == old @turns[arm] + if is_taken { 1 } else { 0 }
    }
  }
  // No note owns two arms.
  claim every a in 0..arm_count {
    every b in 0..arm_count { a == b or @owners[a] is none or @owners[a] != @owners[b] }
  }

pub fn Holds.new() -> Holds {
  claim every owner in result.owners { owner is none }

  Holds { owners: [none; arm_count] }
}

pub fn Holds.has(self, note: Note) -> Bool {
  claim result == (any arm in 0..arm_count { @owners[arm] == some(note) })

  @owners.has(some(note))
}

// The free arm with the most motion. Of several that tie, it's the leftmost.
pub fn Holds.next_arm(self, motions: [Int; arm_count]) -> ArmIndex? {
  claim (result is none) == (every arm in 0..arm_count { @owners[arm] is not none })
  claim if result is some(best) {
    @owners[best] is none
      and (every arm in 0..arm_count { @owners[arm] is not none or motions[arm] <= motions[best] })
  }

  claim if result is some(best) {
    every arm in 0..best { @owners[arm] is not none or motions[arm] < motions[best] }
  }

  var liveliest: ArmIndex? = none
  for arm in 0..arm_count {
    if @owners[arm] is not none { continue }
    if liveliest is some(best) and motions[best] >= motions[arm] { continue }
    liveliest = arm
  }

  liveliest
}

// Gives the note an arm, unless it has one already. Returns false if there's none to give.
pub fn Holds.hold(edit self, note: Note, motions: [Int; arm_count]) -> Bool {
  claim result == @has(note)
  claim result == (old @has(note) or (any arm in 0..arm_count { old @owners[arm] is none }))

  // A new note goes to the free arm with the most motion, and nothing else changes.
  claim every arm in 0..arm_count {
    is_taken = not old @has(note) and old @next_arm(motions) == some(arm)
    @owners[arm] == if is_taken { some(note) } else { old @owners[arm] }
  }

  claim @nudges == old @nudges

  // No note that's being held is ever cut off or moved by a new one.
  claim every arm in 0..arm_count { old @owners[arm] is none or @owners[arm] == old @owners[arm] }

  if @has(note) { return true }
  arm = @next_arm(motions) else return false
  @owners[arm] = note
  @turns[arm] += 1
  true
}

pub fn Holds.release(edit self, note: Note) {
  claim every arm in 0..arm_count {
    @owners[arm] == if old @owners[arm] == some(note) { none } else { old @owners[arm] }
  }

  claim every arm in 0..arm_count { @owners[arm] is none or @nudges[arm] == old @nudges[arm] }

  arm = @owners.find(some(note)) else return
  @owners[arm] = none
  @nudges[arm] = 0
}

// Sets the nudge of this note, if it's held, and changes nothing else.
pub fn Holds.nudge(edit self, note: Note, cents: Cents) {
  claim self == Holds { ..old self, nudges: @nudges }
  claim every arm in 0..arm_count {
    @nudges[arm] == if @owners[arm] == some(note) { cents } else { old @nudges[arm] }
  }

  if @owners.find(some(note)) is some(arm) { @nudges[arm] = cents }
}

// Where a held note goes when the drone is moved. The notes in its way move too, so all that it
// needs is a free key, some octaves that way. No two keys are four octaves apart.
pub fn Holds.destination(self, note: Note, direction: Direction) -> Note {
  step = direction.semitones
  has_room = [1, 2, 3].any(octaves => Note.of(note + octaves * step) is some(key) and not @has(key))
  if has_room { note + step } else { note }
}

pub fn Holds.can_move(self, direction: Direction) -> Bool {
  @owners.any(owner => owner is some(note) and @destination(note, direction) != note)
}

// Each note goes an octave on its own arm, unless that's off the piano or onto a note that stays.
pub spec fn is_moved(before: Holds, after: Holds, direction: Direction) -> Bool {
  after.nudges == before.nudges
    and after.turns == before.turns
    and (every arm in 0..arm_count {
      if before.owners[arm] is some(note) {
        target = note + if direction == :up { 12 } else { -12 }
        is_blocked = not (36 <= target <= 76) or stays(before, after, target)
        after.owners[arm] is some(now) and now == if is_blocked { note } else { target }
      } else {
        after.owners[arm] is none
      }
    })
}

spec fn stays(before: Holds, after: Holds, key: Int) -> Bool {
  any arm in 0..arm_count {
    before.owners[arm] is some(note) and note == key and after.owners[arm] == some(note)
  }
}

// Moves each note that can by an octave, on its own arm.
pub fn Holds.move(edit self, direction: Direction) {
  claim is_moved(old self, self, direction)
  claim (@owners != old @owners) == old @can_move(direction)
  claim every arm in 0..arm_count {
    if old @owners[arm] is some(note) {
      @owners[arm] == some((old self).destination(note, direction))
    }
  }

  // No note is lost, and none appears.
  claim every arm in 0..arm_count { (@owners[arm] is none) == (old @owners[arm] is none) }

  // A note has room just when the next one that way is free or has room itself.
  prove every note: Note {
    if @has(note) and Note.of(note + direction.semitones) is some(next) {
      (@destination(note, direction) != note)
        == (not @has(next) or @destination(next, direction) != next)
    }
  }

  var moved: [Note?; arm_count] = [none; arm_count]
  for arm, owner in @owners {
    moved[arm] = owner.map(note => @destination(note, direction))
  }

  @owners = moved
}

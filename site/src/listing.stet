// What the list of held notes says.
import fields
import ./holds { ArmIndex, Holds, arm_count }
import ./notes { Note }
import ./tuning { Cents, Ratio, Tuning }

// A note keeps its arm and its turn when it's moved, though not its name.
pub data Entry { note: Note, arm: ArmIndex, turn: Int, ratio: Ratio?, nudge: Cents, pitch: F64 }
pub Entry is fields.Fields

spec fn is_entry_of(entry: Entry, held: Holds, tuned: Tuning, arm: ArmIndex) -> Bool {
  held.owners[arm] == some(entry.note)
    and entry.arm == arm
    and entry.turn == held.turns[arm]
    and entry.ratio == tuned.ratio(entry.note)
    and entry.nudge == held.nudges[arm]
    and identical(entry.pitch, tuned.pitch(entry.note, held.nudges[arm]))
}

// The order goes by note and not by pitch, so that a nudge never moves the row that it's made in.
pub fn of(held: Holds, tuned: Tuning) -> List<Entry> {
  // It has each held note once, from low to high, and no others.
  claim every i in 1..result.size { result[i - 1].note < result[i].note }
  claim every arm in 0..arm_count {
    held.owners[arm] is none or (any entry in result { is_entry_of(entry, held, tuned, arm) })
  }

  claim every entry in result {
    any arm in 0..arm_count { is_entry_of(entry, held, tuned, arm) }
  }

  var entries = List<Entry>()
  for arm, owner in held.owners {
    note = owner else continue
    nudge = held.nudges[arm]
    entries.push(Entry {
      note,
      arm,
      turn: held.turns[arm],
      ratio: tuned.ratio(note),
      nudge,
      pitch: tuned.pitch(note, nudge),
    })
  }

  entries.sorted_by(entry => entry.note)
}

// With ten notes and three keys, steps often meet on one note, and the arms can run out. Moves take
// those notes to the other octaves, where they get in each other's way.
type FewNotes = Note where 48 <= it < 58
type Code = a | s | d

type Step =
  | down(Code, FewNotes)
  | up(Code)
  | toggle(FewNotes)
  | more(from: FewNotes)
  | chord(from: FewNotes)
  | nudge(FewNotes, Cents)
  | move(Direction)
  | leave

const motions = [5, 90, 0, 40, 90, 7, 0, 60]
const liveliest_first = [1, 4, 7, 3, 5, 0, 2, 6]

// A held note, with its arm and the keys that are holding it. One that's kept on has none.
data Sounding { note: Note, arm: Int, codes: List<Code>, nudge: Int = 0 }

fn model_hold(edit model: List<Sounding>, note: Note, codes: [Code]) -> Bool {
  if model.find_where(it => it.note == note) is some(at) {
    if not model[at].codes.is_empty() { model[at].codes.extend(codes) }
    return true
  }

  arm = liveliest_first.first_where(arm => model.all(it => it.arm != arm)) else return false
  model.push(Sounding { note, arm, codes })
  true
}

fn model_lift(edit model: List<Sounding>, code: Code) {
  model.retain(it => it.codes != [code])
  for edit sounding in model { sounding.codes.retain(other => other != code) }
}

// The notes go one at a time, from the end that they're heading for.
fn model_move(edit model: List<Sounding>, direction: Direction) {
  by = if direction == :up { 12 } else { -12 }
  model.sort_by(it => -by * it.note)
  for at in 0..model.size {
    target = model[at].note + by
    if 36 <= target <= 76 and model.all(it => it.note != target) { model[at].note = target }
  }
}

test "keys and clicks hold the same notes on the same arms, with the same nudges, as a plain list does" (
  steps: List<Step>,
) {
  var piano = Piano(), model = List<Sounding>()
  for step in steps {
    match step {
      :down(code, note) => {
        model_lift(edit model, code)
        expect piano.key_down(code.name, note, motions) == model_hold(edit model, note, [code])
      }
      :up(code) => {
        model_lift(edit model, code)
        piano.key_up(code.name)
      }
      :toggle(note) => if model.any(it => it.note == note) {
        model.retain(it => it.note != note)
        piano.release(note)
      } else {
        expect piano.keep_on(note, motions) == model_hold(edit model, note, [])
      }
      :more(from) => for note in from..from + 6 {
        expect piano.keep_on(note, motions) == model_hold(edit model, note, [])
      }
      :chord(from) => {
        chord: List<Note> = [from, from + 2, from + 5]
        model.retain(it => chord.has(it.note))
        for edit sounding in model { sounding.codes.clear() }
        for note in chord { _ = model_hold(edit model, note, []) }
        piano.keep_only(chord, motions)
      }
      :nudge(note, cents) => {
        if model.find_where(it => it.note == note) is some(at) { model[at].nudge = cents }
        piano.nudge(note, cents)
      }
      :move(direction) => {
        (before, could_move) = (piano.held.owners, piano.held.can_move(direction))
        model_move(edit model, direction)
        piano.move(direction)
        expect could_move == (piano.held.owners != before)
      }
      :leave => {
        model.retain(it => it.codes.is_empty())
        piano.lift_all_keys()
      }
    }

    for arm, owner in piano.held.owners {
      expect owner == model.first_where(it => it.arm == arm)?.note
      expect piano.held.nudges[arm] == (model.first_where(it => it.arm == arm)?.nudge else 0)
    }
  }
}

test "a nudge ends however its note is let go, and the next note on that arm has none" {
  way = each("key up", "leaving", "click", "chord", "key down again")
  next = each(50, 52)
  var piano = Piano()
  _ = piano.key_down("s", 50, motions)
  piano.nudge(50, 7)
  expect piano.held.nudges == [0, 7, 0, 0, 0, 0, 0, 0]
  match way {
    "key up" => piano.key_up("s")
    "leaving" => piano.lift_all_keys()
    "click" => piano.release(50)
    "chord" => piano.keep_only([52], motions)
    else => {}
  }

  _ = piano.key_down("s", next, motions)
  expect piano.held.owners[1] is not none and piano.held.nudges == [0; 8]
}

test "each key lets go of its own moved note, though another has taken that note's old name" {
  var piano = Piano()
  _ = piano.key_down("s", 50, motions)
  for code in ["l", "a"] { _ = piano.key_down(code, 62, motions) }

  _ = piano.keep_on(38, motions)
  piano.move(:up)
  expect piano.held.owners == [none, 62, none, none, 74, none, none, 50]
  for code in ["s", "l"] { piano.key_up(code) }
  expect piano.held.owners == [none, none, none, none, 74, none, none, 50]
  piano.key_up("a")
  expect piano.held.owners == [none, none, none, none, none, none, none, 50]
}

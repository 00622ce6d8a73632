import ./notes { Direction }
import ./touches

fn rippling_unalike() -> Squid {
  var animal = Squid()
  for (index, at, strength) in [(1, 10, 0.5), (4, 25, 1.0), (7, 40, -0.7)] {
    touches.flick(edit animal.arms[index], at, strength)
  }

  animal
}

// The weight at which a wave is furthest from zero.
fn crest(tone: Tone) -> Int? {
  tone.wave.find_where(level => level.abs() == wave.loudness(tone.wave))
}

test "each of four notes gets the shape of its own arm, and says which that is" {
  animal = rippling_unalike()
  var held = Holds()
  for note in [60, 50, 70, 40] { _ = held.hold(note, animal.motions()) }

  playing = of(held, Tuning {}, animal)
  expect playing.map(tone => tone.note) == [40, 70, 60, 50]
  expect playing[0].wave == wave.silence and playing[1..].map(crest) == [10, 25, 40]
  expect playing.map(tone => tone.arm) == [0, 1, 4, 7]
}

test "an arm that has no note isn't heard, however it ripples" {
  expect of(Holds(), Tuning {}, rippling_unalike()).is_empty()
}

test "a tone has the pitch that the tuning and its own nudge give" {
  animal = rippling_unalike()
  var held = Holds()
  for note in [62, 50, 57] { _ = held.hold(note, animal.motions()) }

  held.nudge(62, 6)
  playing = of(held, Tuning { scale: :pure }, animal)
  expect playing.map(tone => tone.pitch.to_fixed(2)) == ["220.25", "294.68", "146.83"]
}

test "a note that's let go and held again on the same arm is in a new turn" {
  animal = rippling_unalike()
  var held = Holds(), turns = List<Int>()
  for is_let_go in [false, false, true] {
    if is_let_go { held.release(62) }
    _ = held.hold(62, animal.motions())
    turns.extend(of(held, Tuning {}, animal).map(tone => tone.turn))
  }

  expect turns == [1, 1, 2]
}

test "a moved note's tone has twice or half its pitch, and is otherwise the same" {
  (direction, factor) = each((Direction.up, 2.0), (Direction.down, 0.5))
  (animal, tuned) = (rippling_unalike(), Tuning { scale: :harmonic })
  var held = Holds()
  for note in [64, 52, 57] { _ = held.hold(note, animal.motions()) }

  held.nudge(52, -7)
  before = of(held, tuned, animal)
  held.move(direction)
  after = of(held, tuned, animal)
  expect after.size == 3
  for i, tone in after {
    expect tone.pitch.is_near(factor * before[i].pitch, 1e-9)
    expect tone == Tone { ..before[i], note: tone.note, pitch: tone.pitch }
  }
}

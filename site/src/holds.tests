const motions = [5, 90, 0, 40, 90, 7, 0, 60]

test "notes take the arms in order of motion, and from the left in a tie" {
  var holds = Holds()
  for note in 48..56 { expect holds.hold(note, motions) }
  expect holds.owners == [53, 48, 54, 51, 49, 52, 55, 50]
}

test "a ninth note is refused until another is let go" {
  var holds = Holds()
  for note in 48..56 { _ = holds.hold(note, motions) }
  expect not holds.hold(60, motions) and not holds.has(60)
  holds.release(51)
  expect holds.hold(60, motions) and holds.owners[3] == 60
}

test "a note that's held twice keeps its one arm" {
  var holds = Holds()
  _ = holds.hold(48, motions)
  expect holds.hold(48, [99, 0, 0, 0, 0, 0, 0, 0])
  expect holds.owners == [none, 48, none, none, none, none, none, none]
}

// Where these notes are after a move, in the same order.
fn moved(chord: [Note], direction: Direction) -> List<Note> {
  var holds = Holds()
  for note in chord { _ = holds.hold(note, [0; arm_count]) }

  holds.move(direction)
  holds.owners.filter_map(owner => owner)
}

test "a move stops at C2 and E5, and the other notes still go" {
  expect moved([47, 48, 76], :down) == [47, 36, 64]
  expect moved([65, 64, 36], :up) == [65, 76, 48]
  expect moved([], :up).is_empty()
}

test "a note takes the place of one that moves too, whichever arm is first" {
  expect moved([50, 62], :down) == [38, 50] and moved([62, 50], :down) == [50, 38]
  expect moved([50, 62], :up) == [62, 74] and moved([62, 50], :up) == [74, 62]
}

test "a note that stays holds back each one that's right behind it" {
  expect moved([62, 38, 50, 57], :down) == [62, 38, 50, 45]
  expect moved([38, 50, 74], :down) == [38, 50, 62]
  expect moved([38, 62, 74], :up) == [50, 62, 74]
  for direction in Direction.all {
    expect moved([36, 48, 60, 72], direction) == [36, 48, 60, 72]
  }
}

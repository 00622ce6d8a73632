const motions = [5, 90, 0, 40, 90, 7, 0, 60]

test "notes take the arms in order of motion, and from the left in a tie" {
  var holds = Holds()
  for note in 48..56 { expect holds.hold(note, motions) }
  expect holds.owners == [53, 48, 54, 51, 49, 52, 55, 50]
}

test "a ninth note is refused until another is let go" {
  var holds = Holds()
  for note in 48..56 { _ = holds.hold(note, motions) }
  expect not holds.hold(60, motions) and not holds.has(60)
  holds.release(51)
  expect holds.hold(60, motions) and holds.owners[3] == 60
}

test "a note that's held twice keeps its one arm" {
  var holds = Holds()
  _ = holds.hold(48, motions)
  expect holds.hold(48, [99, 0, 0, 0, 0, 0, 0, 0])
  expect holds.owners == [none, 48, none, none, none, none, none, none]
}

import ./wave

test "a flick pushes the arm the way that it went, and only nearby" {
  var limb = Arm {}
  flick(edit limb, 20, -1.0)
  expect limb.outline()[20] == -gap * 3 / 10 and limb.speeds[20] < 0
  expect limb.outline()[10] == 0 and limb.outline()[30] == 0
}

test "a flick that's twice as hard gives four times the motion" {
  var soft = Arm {}, hard = Arm {}
  flick(edit soft, 20, 0.5)
  flick(edit hard, 20, 1.0)
  expect (F64(hard.motion()) / F64(soft.motion())).is_near(4.0, 0.01)
}

fn crossings(outline: [Int]) -> Int {
  offsets = outline.filter(offset => offset != 0)
  var count = 0
  for i in 1..offsets.size {
    if offsets[i - 1] * offsets[i] < 0 { count += 1 }
  }

  count
}

test "a stroke ripples just the part that it passed over, in either direction" {
  var down = Arm {}, up = Arm {}
  stroke(edit down, 10, 30)
  stroke(edit up, 30, 10)
  outline = down.outline()
  expect down == up and crossings(outline[10..30]) >= 4
  expect outline[..10].all(offset => offset == 0) and outline[30..].all(offset => offset == 0)
}

test "a stroke's ripples are finer toward the tip" {
  var limb = Arm {}
  stroke(edit limb, 0, 47)
  outline = limb.outline()

  // The upper half has 2.75 turns, and the last weight that's passed is at 6.6.
  expect crossings(outline[..24]) == 5 and crossings(outline[23..]) == 8
}

test "a pinch moves its weight by what's asked, up to a gap" {
  var limb = Arm {}
  pinch(edit limb, 30, gap / 2)
  expect limb.outline()[30] == gap / 2
  pinch(edit limb, 30, gap * 9)
  expect limb.outline()[30] == gap
}

test "stiffening tightens the springs nearby, and keeps the outline" {
  var limb = Arm {}
  flick(edit limb, 20, 0.5)
  before = limb.outline()
  stiffen(edit limb, 20)
  expect limb.stiffness[20] == stiffest and limb.stiffness[5] == slack
  for weight, offset in limb.outline() { expect (offset - before[weight]).abs() < 50 }
}

test "a hundred flicks at once are no wilder than the limit" {
  var limb = Arm {}
  for _ in 0..100 { flick(edit limb, 20, 1.0) }
  expect most_motion / 2 < limb.motion() <= most_motion
}

test "a stroke, a pinch or a stiffening can still be heard ten seconds later" {
  var plain = Arm {}
  flick(edit plain, 15, 0.8)
  var touched = copy plain
  match each("stroke", "pinch", "stiffen") {
    "stroke" => stroke(edit touched, 0, 47)
    "pinch" => pinch(edit touched, 30, gap / 2)
    else => stiffen(edit touched, 30)
  }

  for _ in 0..1000 {
    plain.tick(2400)
    touched.tick(2400)
  }

  (expected, heard) = (wave.of(plain.outline()), wave.of(touched.outline()))
  var difference = 0.0
  for weight, level in heard {
    difference = max(difference, (level - expected[weight]).abs())
  }

  expect difference > wave.loudness(expected) / 4.0
}

import ./arm { gap }
import ./springs { slack, stiffest }

// The arms hang at x = 125, 225 and so on. Arm 3 runs from y = 258.6 to 708, at 9.36 a spring.
const area = Stage { width: 950.0, height: 800.0 }

// Presses at the first point, and takes `seconds` to reach each of the others.
fn gesture(tool: Tool, path: [(F64, F64)], seconds: F64 = 0.1) -> Squid {
  var animal = Squid()
  var finger = Hand(tool, Point { x: path[0].0, y: path[0].1 }, 0.0)
  finger.press(edit animal, area)
  for i in 1..path.size {
    finger.move(edit animal, area, Point { x: path[i].0, y: path[i].1 }, F64(i) * seconds)
  }

  animal
}

fn flicked(index: ArmIndex, weight: Weight, strength: Strength) -> Squid {
  var animal = Squid()
  touches.flick(edit animal.arms[index], weight, strength)
  animal
}

fn moving_arms(animal: Squid) -> List<Int> {
  [0, 1, 2, 3, 4, 5, 6, 7].filter(index => animal.motions()[index] > 0)
}

test "a tap flicks the nearest weight away from the finger" {
  expect gesture(:flick, [(400.0, 455.0)]) == flicked(3, 20, 0.8)
  expect gesture(:flick, [(460.0, 549.0)]) == flicked(3, 30, -0.8)
}

test "a press above, below or beside the arms does nothing" (tool: Tool) {
  for point in [(425.0, 100.0), (425.0, 760.0), (30.0, 455.0)] {
    expect gesture(tool, [point]) == Squid()
  }
}

test "one long sweep flicks every arm that it crosses" {
  expect moving_arms(gesture(:flick, [(30.0, 455.0), (480.0, 455.0)])) == [0, 1, 2, 3]
  expect moving_arms(gesture(:flick, [(30.0, 750.0), (900.0, 750.0)])).is_empty()
}

test "a faster sweep flicks harder" {
  path = [(30.0, 455.0), (130.0, 455.0)]
  expect gesture(:flick, path, seconds: 0.05) == flicked(0, 23, 1.0)
  expect gesture(:flick, path, seconds: 1.0) == flicked(0, 23, 0.45 + 1.0 / 16.0)
}

test "a hand doesn't flick an arm twice as it catches up with it" {
  animal = gesture(:flick, [(420.0, 455.0), (430.0, 455.0), (470.0, 455.0)])
  expect animal == flicked(3, 20, 0.8)
}

test "a quick rub reaches every weight on its way" {
  stiffness = gesture(:stiffen, [(425.0, 268.0), (425.0, 549.0)]).arms[3].stiffness
  expect stiffness[..31].all(spring => spring == stiffest) and stiffness[47] == slack

  combed = gesture(:stroke, [(425.0, 268.0), (425.0, 549.0)]).arms[3].outline()
  expect combed[10..30].count(offset => offset != 0) == 20
    and combed[30..].all(offset => offset == 0)
}

test "a pinch keeps its weight under a hand that has stopped" {
  var animal = Squid(), finger = Hand(:pinch, Point { x: 425.0, y: 455.0 }, 0.0)
  finger.press(edit animal, area)
  finger.move(edit animal, area, Point { x: 475.0, y: 600.0 }, 0.1)
  for _ in 0..1000 {
    finger.keep_hold(edit animal, area)
    animal.tick(1500)
  }

  expect (animal.places(3)[20] - gap * 7 / 2).abs() < gap / 50
}

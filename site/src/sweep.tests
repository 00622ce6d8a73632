// A flicking hand's taps and sweeps.
import ./arm { Weight }
import ./hand { Hand, time_of }
import ./hand_helpers { Height, Ticks, area, gesture, moving_arms }
import ./holds { ArmIndex }
import ./squid { pair_count }

fn flicked(index: ArmIndex, weight: Weight, strength: Strength) -> Squid {
  var animal = Squid()
  touches.flick(edit animal.arms[index], weight, strength)
  animal
}

// Moves a flicking hand steadily to `x`, as time passes, and counts the flicks that each arm gets.
fn flicks_on_way(edit animal: Squid, edit hand: Hand, x: F64, ticks: Int) -> [Int; arm_count] {
  from = copy hand.at
  var flicks = [0; arm_count]
  for tick in 1..=ticks {
    before = copy animal.arms
    to = Point { x: from.x + (x - from.x) * F64(tick) / F64(ticks), y: from.y }
    hand.move(edit animal, area, to, time_of(hand) + 0.01)
    for index, limb in animal.arms {
      if limb != before[index] { flicks[index] += 1 }
    }

    animal.tick(2400)
  }

  flicks
}

test "a tap flicks the nearest weight away from the finger" {
  expect gesture(:flick, [(400.0, 455.0)]) == flicked(3, 20, 0.8)
  expect gesture(:flick, [(460.0, 549.0)]) == flicked(3, 30, -0.8)
}

test "one long sweep flicks every arm that it crosses" {
  expect moving_arms(gesture(:flick, [(30.0, 455.0), (480.0, 455.0)])) == [0, 1, 2, 3]
  expect moving_arms(gesture(:flick, [(30.0, 750.0), (900.0, 750.0)])).is_empty()
}

test "a faster sweep flicks harder" {
  path = [(30.0, 455.0), (130.0, 455.0)]
  expect gesture(:flick, path, seconds: 0.05) == flicked(0, 23, 1.0)
  expect gesture(:flick, path, seconds: 1.0) == flicked(0, 23, 0.45 + 1.0 / 16.0)
}

test "a hand doesn't flick an arm twice as it catches up with it" {
  animal = gesture(:flick, [(420.0, 455.0), (430.0, 455.0), (470.0, 455.0)])
  expect animal == flicked(3, 20, 0.8)
}

test "a sweep across two clinging arms flicks each of them once" {
  var animal = Squid(), hand = Hand(:flick, Point { x: 10.0, y: 680.0 }, 0.0)
  animal.join(3)
  expect flicks_on_way(edit animal, edit hand, 940.0, 232) == [1; arm_count]
}

test "a sweep across the stage flicks each arm just once, however they ripple and cling" (
  joined: [Bool; pair_count],
  flicked_at: [Weight?; arm_count],
  height: Height,
  ticks: Ticks,
  is_rightward: Bool,
) {
  set_time_limit(120s)
  var animal = Squid()
  for pair in 0..pair_count {
    if joined[pair] { animal.join(pair) }
  }

  for index, place in flicked_at {
    if place is some(weight) { touches.flick(edit animal.arms[index], weight, 1.0) }
  }

  (from, to) = if is_rightward { (-200.0, 1150.0) } else { (1150.0, -200.0) }
  var hand = Hand(:flick, Point { x: from, y: F64(height) }, 0.0)
  expect flicks_on_way(edit animal, edit hand, to, ticks) == [1; arm_count]
}

test "a hand that goes back, across the arms or over their tops, flicks each one again" {
  (height, on_way_back) = each((455.0, 1), (100.0, 0))
  var animal = Squid(), hand = Hand(:flick, Point { x: 10.0, y: 455.0 }, 0.0)
  _ = flicks_on_way(edit animal, edit hand, 940.0, 50)
  hand.move(edit animal, area, Point { x: 940.0, y: height }, time_of(hand))
  expect flicks_on_way(edit animal, edit hand, 10.0, 50) == [on_way_back; arm_count]
  hand.move(edit animal, area, Point { x: 10.0, y: 455.0 }, time_of(hand))
  expect flicks_on_way(edit animal, edit hand, 940.0, 50) == [1; arm_count]
}

test "a slow sweep flicks an arm that swings to meet it" {
  var animal = Squid(), hand = Hand(:flick, Point { x: 10.0, y: 450.0 }, 0.0)
  for index in 0..arm_count { touches.flick(edit animal.arms[index], 10 + 4 * index, 1.0) }
  animal.leave_alone(300, 2400)
  expect flicks_on_way(edit animal, edit hand, 940.0, 930) == [1; arm_count]
}

test "a finger that only trembles doesn't flick the arm that swings past it" {
  var animal = flicked(3, 20, 1.0), hand = Hand(:flick, Point { x: 428.0, y: 600.0 }, 0.0)
  for tick in 0..2000 {
    before = copy animal.arms
    hand.move(edit animal, area, Point { x: 428.0 + F64(tick % 2), y: 600.0 }, F64(tick) / 100.0)
    expect animal.arms == before
    animal.tick(2400)
  }
}

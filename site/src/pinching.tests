// How a pinch holds an arm, and leads it to another. tug.tests has how it parts them.
import ./arm { gap }
import ./hand { Hand, pinch_at }
import ./hand_helpers { LowerWeight, Ticks, area, draw_to, knotted, move_by }
import ./squid { Pair }
import ./stage { Point }

fn tugged_apart(pair: Pair) -> Squid {
  var animal = Squid()
  animal.join(pair)
  animal.tug(pair)
  animal.leave_alone(200, 2400)
  animal
}

test "a pinch keeps its weight under a hand that has stopped" {
  var animal = Squid(), hand = Hand(:pinch, Point { x: 425.0, y: 455.0 }, 0.0)
  hand.press(edit animal, area)
  hand.move(edit animal, area, Point { x: 475.0, y: 600.0 }, 0.1)
  for _ in 0..1000 {
    hand.keep_hold(edit animal, area)
    animal.tick(1500)
  }

  expect (animal.places(3)[20] - gap * 7 / 2).abs() < gap / 50
}

test "arms that were tugged apart cling again when they're led together gently" {
  var animal = tugged_apart(3)
  var hand = pinch_at(edit animal, Spot { arm: 3, weight: 30 })
  draw_to(edit animal, edit hand, 535.0, 200)
  draw_to(edit animal, edit hand, 535.0, 1000)
  expect animal.is_clinging(3)
}

test "at any pace, leading either arm to the other undoes a tug" (
  pair: Pair,
  is_rightward: Bool,
  weight: LowerWeight,
  ticks: Ticks,
) {
  set_time_limit(120s)
  (led, other) = if is_rightward { (pair, pair + 1) } else { (pair + 1, pair) }
  var animal = tugged_apart(pair)
  var hand = pinch_at(edit animal, Spot { arm: led, weight })
  x = area.elbow(other).x + if is_rightward { 10.0 } else { -10.0 }
  draw_to(edit animal, edit hand, x, ticks)
  draw_to(edit animal, edit hand, x, 200)
  expect animal.is_clinging(pair)
}

test "leading one arm into another doesn't part them by overshooting" {
  var animal = Squid()
  var hand = pinch_at(edit animal, Spot { arm: 3, weight: 40 })
  draw_to(edit animal, edit hand, 535.0, 20)
  draw_to(edit animal, edit hand, 535.0, 20)
  knot = copy animal.contacts[3]
  draw_to(edit animal, edit hand, 535.0, 1000)
  expect knot is :clinging(_) and animal.contacts[3] == knot
}

test "one pinch can tug an arm away, keep it shy while it rests, and lead it back" {
  var animal = Squid()
  animal.join(3)
  var hand = pinch_at(edit animal, Spot { arm: 3, weight: 30 })
  for (x, ticks) in [(405.0, 5), (405.0, 100), (408.0, 5), (408.0, 100)] {
    draw_to(edit animal, edit hand, x, ticks)
  }

  expect animal.contacts[3] is :shy(500..=600)
  draw_to(edit animal, edit hand, 535.0, 300)
  expect animal.is_clinging(3)
}

test "after a yank toward the other arm, a hand that has stopped or turned back leads it again" {
  (rest, back) = each((110, 0.0), (1, 15.0))
  var animal = knotted()
  var hand = pinch_at(edit animal, Spot { arm: 3, weight: 36 })
  for (x, ticks) in [(530.0, 5), (530.0, rest), (530.0 - back, 1), (533.0 - back, 1)] {
    draw_to(edit animal, edit hand, x, ticks)
  }

  expect animal.contacts[3] is :shy(600..=800)
  draw_to(edit animal, edit hand, 560.0, 10)
  expect animal.contacts[3] is not :shy(1..=800)
}

test "a pinch that has yanked a knot apart can lead the arms together, and overshoot" {
  var animal = knotted()
  var hand = pinch_at(edit animal, Spot { arm: 3, weight: 36 })
  for (gaps, ticks) in [(0.8, 10), (-1.3, 100)] { move_by(edit animal, edit hand, gaps, ticks) }

  expect not animal.is_clinging(3)
  move_by(edit animal, edit hand, 1.5, 20)
  expect animal.is_clinging(3)
}

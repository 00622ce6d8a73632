// Which pulls part a knot, and which don't. tug_model.tests tries the same rules at random.
import ./arm { Arm, Weight, gap }
import ./hand { Hand, pinch_at }
import ./hand_helpers { LowerWeight, Percent, YankTicks, area, draw_to, knotted, move_by, point_in }
import ./holds { ArmIndex, arm_count }
import ./squid { Pair, Squid, pair_count }
import ./stage { Point, Spot, Stage }
import ./touches

type Depth = Int where -3 <= it <= 27

// What can happen round some hands that are down, without their going anywhere.
type Upset = press(Percent, Percent) | join(Pair) | flick(ArmIndex, Weight, Bool) | resize
type Upsets = List<Upset> where it.size <= 12

// Bends one weight of an arm across to its neighbor, so that they cling just there.
fn knotted_at(pair: Pair, knot: LowerWeight) -> Squid {
  var animal = Squid()
  animal.arms[pair].strains[knot] = 2 * gap
  animal.tick(2400)
  animal.arms = [Arm {}; arm_count]
  animal.leave_alone(1500, 2400)
  animal
}

fn yank(edit animal: Squid, spot: Spot, way: F64) {
  var hand = pinch_at(edit animal, spot)
  move_by(edit animal, edit hand, 0.8 * way, 10)
}

// The least hundredths of a gap that part a knot, if they're crossed in this many ticks.
fn shortest_tug(spot: Spot, way: F64, ticks: Int) -> Int {
  for hundredths in 0..200 by 2 {
    var animal = knotted()
    var hand = pinch_at(edit animal, spot)
    draw_to(edit animal, edit hand, hand.at.x + way * F64(hundredths), ticks)
    if not animal.is_clinging(3) { return hundredths }
  }

  panic("nothing parts them")
}

test "a yank at a knot, below it or just above it parts the arms either way" {
  (index, weight, way) = (each(3, 4), each(33, 36, 46), each(-1.0, 1.0))
  var animal = knotted()
  yank(edit animal, Spot { arm: index, weight }, way)
  expect not animal.is_clinging(3)
  animal.leave_alone(500, 2400)
  expect not animal.is_clinging(3)
}

test "higher up, only a yank toward the arm's own side parts them" {
  (index, own_side) = each((3, -1.0), (4, 1.0))
  (weight, way) = (each(18, 32), each(-1.0, 1.0))
  var animal = knotted()
  yank(edit animal, Spot { arm: index, weight }, way)
  expect animal.is_clinging(3) == (way != own_side)
}

test "each of an arm's two knots is judged by itself, so one yank may part both" {
  (weight, keeps_left_knot) = each((18, true), (40, false))
  var animal = knotted()
  animal.join(2)
  yank(edit animal, Spot { arm: 3, weight }, -1.0)
  expect animal.is_clinging(2) == keeps_left_knot and not animal.is_clinging(3)
}

test "any knot that a pinch takes can be yanked apart, either way, and stays so" (
  pair: Pair,
  knot: LowerWeight,
  below_knot: Depth,
  takes_left_arm: Bool,
  is_rightward: Bool,
  ticks: YankTicks,
) {
  set_time_limit(120s)
  var animal = knotted_at(pair, knot)
  spot = Spot {
    arm: if takes_left_arm { pair } else { pair + 1 },
    weight: min(knot + below_knot, 47),
  }

  var hand = pinch_at(edit animal, spot)
  move_by(edit animal, edit hand, if is_rightward { 0.8 } else { -0.8 }, ticks)
  expect animal.contacts[pair] is :shy(580..=600)
}

test "a knot is about as easy to tug one way as the other" {
  (weight, ticks) = (each(33, 36, 46), each(10, 50))
  spot = Spot { arm: 3, weight }
  (left, right) = (shortest_tug(spot, -1.0, ticks), shortest_tug(spot, 1.0, ticks))
  expect (left - right).abs() <= 2 and 40 < left < 80
}

test "two fingers can yank a knot's crossed tails away from each other" {
  var animal = knotted()
  var hands = [3, 4].map(index => pinch_at(edit animal, Spot { arm: index, weight: 46 }))
  for tick in 0..200 {
    for order, edit hand in hands {
      x = hand.at.x + if order == 0 { 8.0 } else { -8.0 }
      if tick < 10 { hand.move(edit animal, area, Point { x, y: hand.at.y }, 0.0) }

      hand.keep_hold(edit animal, area)
    }

    animal.tick(2400)
  }

  expect animal.contacts[3] is :shy(600..=610)
}

test "a move counts toward a tug for a second, if it's over a tenth of a gap and the right way" {
  (x, ticks, is_parted) =
    each((414.0, 99, true), (414.0, 100, false), (416.0, 1, false), (436.0, 1, false))

  var animal = Squid()
  var hand = pinch_at(edit animal, Spot { arm: 3, weight: 36 })
  draw_to(edit animal, edit hand, x, 1)
  draw_to(edit animal, edit hand, x, ticks - 1)

  // This swings the arm about half a gap to the right of the hand.
  animal.join(3)
  hand.keep_hold(edit animal, area)
  expect animal.is_clinging(3) != is_parted
}

test "a gentle pull at a knot draws both arms along, either way" {
  (index, way) = (each(3, 4), each(-1.0, 1.0))
  var animal = knotted()
  var hand = pinch_at(edit animal, Spot { arm: index, weight: 36 })
  move_by(edit animal, edit hand, 0.5 * way, 400)
  expect animal.contacts[3] == :clinging(36)
  for drawn in [3, 4] {
    expect area.point_of(animal, Spot { arm: drawn, weight: 36 }).x.is_near(hand.at.x, 15.0)
  }
}

test "a trembling press beside a knot draws it over, and doesn't part it" {
  aside = each(-50.0, 50.0)
  var animal = knotted()
  knot = area.point_of(animal, Spot { arm: 3, weight: 36 })
  var hand = Hand(:pinch, Point { x: knot.x + aside, y: knot.y }, 0.0)
  hand.press(edit animal, area)
  for tick in 0..500 {
    draw_to(edit animal, edit hand, knot.x + aside + [0.0, 2.0, 0.0, -2.0][tick % 4], 1)
    expect animal.is_clinging(3)
  }

  for index in [3, 4] {
    expect area.point_of(animal, Spot { arm: index, weight: 36 }).x.is_near(knot.x + aside, 15.0)
  }
}

test "a join that swings an arm from under a still hand holds" {
  weight = each(36, 46)
  var animal = Squid()
  var hand = pinch_at(edit animal, Spot { arm: 3, weight })
  draw_to(edit animal, edit hand, 425.0, 20)
  animal.join(3)
  draw_to(edit animal, edit hand, 425.0, 500)
  expect animal.contacts[3] == :clinging(36)
}

test "hands that keep still never part two arms, whatever happens round them" (
  joined: [Bool; pair_count],
  upsets: Upsets,
) {
  set_time_limit(120s)
  var stage = area, animal = Squid(), hands = List<Hand>()
  for pair in 0..pair_count {
    if joined[pair] { animal.join(pair) }
  }

  for upset in upsets {
    match upset {
      :press(across, down) => {
        var hand = Hand(:pinch, point_in(stage, across, down), 0.0)
        hand.press(edit animal, stage)
        hands.push(hand)
      }
      :join(pair) => animal.join(pair)
      :flick(index, weight, is_rightward) => {
        touches.flick(edit animal.arms[index], weight, if is_rightward { 1.0 } else { -1.0 })
      }
      :resize => stage = if stage == area { Stage { width: 360.0, height: 420.0 } } else { area }
    }

    for tick in 0..30 {
      before = copy animal.contacts
      for edit hand in hands {
        x = hand.at.x + if tick % 2 == 0 { 2.0 } else { -2.0 }
        hand.move(edit animal, stage, Point { x, y: hand.at.y }, 0.0)
        hand.keep_hold(edit animal, stage)
      }

      animal.tick(2400)
      for pair, contact in before {
        if contact is :clinging(_) { expect animal.contacts[pair] == contact }
      }
    }
  }
}

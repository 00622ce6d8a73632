const linger = 1500

// Holds a weight, and moves the hand steadily from where that is to `gaps`.
fn lead(edit squid: Squid, index: ArmIndex, at: Weight, gaps: F64, ticks: Int) {
  from = squid.places(index)[at]
  for tick in 1..=ticks {
    target = from + (touches.in_units(gaps) - from) * tick / ticks
    squid.pinch(index, at, Pinch { target, trail: [from] })
    squid.tick(linger)
  }
}

fn clinging_pairs(squid: Squid) -> List<Int> {
  var pairs = List<Int>()
  for pair in 0..pair_count {
    if squid.is_clinging(pair) { pairs.push(pair) }
  }

  pairs
}

fn with_pair_2_clinging() -> Squid {
  var squid = Squid()
  lead(edit squid, 2, 30, 3.1, 100)
  squid
}

test "a ripple stays in its own arm while that touches no other" {
  var squid = Squid()
  touches.flick(edit squid.arms[2], 20, 1.0)
  squid.leave_alone(1500, linger)
  expect squid.motions()[2] > 0 and squid.motions().count(motion => motion > 0) == 1
}

test "an arm that's led to its neighbor clings where they touch" {
  expect clinging_pairs(with_pair_2_clinging()) == [2]
  expect with_pair_2_clinging().contacts[2] is :clinging(28..=30)
}

test "two arms that were led together catch no third as they swing back" {
  at = each(22, 30, 38, 46)
  var squid = Squid()
  lead(edit squid, 2, at, 3.1, 100)
  squid.leave_alone(3000, linger)
  expect clinging_pairs(squid) == [2]
}

test "a pinch beside the elbow doesn't fling the tip" {
  var squid = Squid()
  lead(edit squid, 0, 0, -3.0, 1000)
  expect squid.places(0)[47] > -gap
}

test "the tops of two arms have no suckers" {
  var squid = Squid()
  for _ in 0..10 { squid.pinch(2, 9, Pinch { target: gap * 4 }) }
  squid.tick(linger)
  expect squid.places(2)[9] > squid.places(3)[9] and clinging_pairs(squid).is_empty()
}

test "clinging arms trade two fifths of a ripple that passes, and no other arm gets any" {
  var squid = Squid()
  squid.join(2)
  touches.flick(edit squid.arms[2], 10, 0.5)

  // By now the half of the ripple that ran downward has passed the place where they cling. A rigid
  // joint would trade half of that, but this one gives a little between two swaps.
  squid.leave_alone(220, linger)
  motions = squid.motions()
  expect (F64(motions[3]) / F64(motions.sum())).is_near(0.2, 0.04)
  expect motions.count(motion => motion > 0) == 2
}

test "arms that are left clinging stay together, and come to rest straight" {
  var squid = Squid()
  for pair in 0..pair_count { squid.join(pair) }
  touches.flick(edit squid.arms[0], 10, 1.0)
  squid.leave_alone(9000, linger)
  expect squid.arms == [Arm {}; arm_count] and clinging_pairs(squid).size == pair_count
  for index in 0..arm_count {
    expect (squid.places(index)[36] - gap * 7 / 2).abs() < gap / 100
  }
}

test "a gentle pull draws both arms, and a tug separates them" {
  var squid = Squid()
  squid.join(2)
  squid.leave_alone(100, linger)
  lead(edit squid, 2, 36, 2.1, 200)
  expect clinging_pairs(squid) == [2] and squid.places(3)[36] < gap * 24 / 10
  lead(edit squid, 2, 36, 1.4, 20)
  expect clinging_pairs(squid).is_empty()
}

test "pushing an arm into its partner isn't a tug" {
  var squid = with_pair_2_clinging()
  lead(edit squid, 2, 30, 3.6, 5)
  expect squid.is_clinging(2)
}

test "arms that were tugged apart don't cling as they swing back, unless they're led" {
  var squid = with_pair_2_clinging()
  lead(edit squid, 2, 30, 1.6, 30)
  var left_alone = copy squid
  left_alone.leave_alone(790, linger)
  expect not left_alone.is_clinging(2)
  squid.end_shyness(2)
  lead(edit squid, 2, 30, 3.5, 80)
  expect squid.is_clinging(2)
}

test "once they're apart and still, arms hang straight down again" {
  var squid = Squid()
  squid.join(4)
  squid.leave_alone(50, linger)
  squid.tug(4)
  squid.leave_alone(9000, linger)
  expect squid == Squid { partings: [0, 0, 0, 0, 1, 0, 0] }
}

test "an arm that clings on both sides is tugged only from the one that it's drawn away from" {
  (gaps, left_clinging) = each((-0.41, 2), (0.41, 3))
  var squid = Squid()
  for pair in [2, 3] { squid.join(pair) }
  squid.leave_alone(100, linger)
  trail: List<Int> = [squid.places(3)[30]]
  squid.pinch(3, 30, Pinch { target: squid.places(3)[30] + touches.in_units(gaps * 0.95), trail })
  expect clinging_pairs(squid) == [2, 3]
  squid.pinch(3, 30, Pinch { target: squid.places(3)[30] + touches.in_units(gaps), trail })
  expect clinging_pairs(squid) == [left_clinging]
}

// How far apart the two weights of a knot are, at the worst knot.
fn widest_knot(squid: Squid) -> Int {
  var widest = 0
  for pair in 0..pair_count {
    :clinging(at) = squid.contacts[pair] else continue
    widest = max(widest, (squid.places(pair + 1)[at] - squid.places(pair)[at]).abs())
  }

  widest
}

test "two hard flicks at a knot don't hold it open" {
  var squid = Squid()
  squid.join(2)
  squid.leave_alone(100, linger)
  touches.flick(edit squid.arms[2], 36, -1.0)
  touches.flick(edit squid.arms[3], 36, 1.0)
  squid.tick(linger)
  expect squid.is_clinging(2) and widest_knot(squid) <= 5
}

test "joining one pair after another opens none of the knots" {
  var squid = Squid()
  for pair in [6, 0, 5, 1, 4, 2, 3] {
    squid.join(pair)
    squid.tick(linger)
    expect squid.is_clinging(pair) and widest_knot(squid) <= 5
  }
}

test "arms that were tugged apart are shy for eight seconds, and then cling when they touch" {
  var squid = Squid()
  squid.join(2)
  squid.tug(2)
  squid.leave_alone(799, linger)
  expect squid.contacts[2] is :shy(_)

  // They stay shy until they've been apart, so that a tug is never undone by itself.
  squid.arms = [Arm {}; arm_count]
  squid.leans[2] = 2 * gap
  squid.leave_alone(5, linger)
  expect squid.contacts[2] == :shy(0)
  squid.leans[2] = 0
  squid.tick(linger)
  squid.leans[2] = 2 * gap
  squid.tick(linger)
  expect clinging_pairs(squid) == [2]
}

// The most that the weights move at any tick, while a hand keeps still. This leaves out the
// springs, since the hand keeps those bent.
fn shaking_under(edit squid: Squid, index: ArmIndex, at: Weight, hand: Pinch, ticks: Int) -> Int {
  var most = 0
  for _ in 0..ticks {
    squid.pinch(index, at, hand)
    squid.tick(4000)
    most = max(most, squid.arms.sum(limb => limb.speeds.sum(speed => speed * speed)))
  }

  most
}

test "ripples die down under a hand that keeps still, halfway down an arm or just above a knot" {
  (at, is_joined) = each((23, false), (34, true))
  var squid = Squid()
  if is_joined { squid.join(0) }
  hand = Pinch { target: squid.places(0)[at] + gap / 5 }
  at_first = shaking_under(edit squid, 0, at, hand, 1000)
  _ = shaking_under(edit squid, 0, at, hand, 7000)
  expect shaking_under(edit squid, 0, at, hand, 1000) < at_first / 4
}

// In hundredths of a gap.
type Reach = Int where -100 <= it <= 100

test "a hand that keeps still never works the arms up, wherever it holds them" (
  index: ArmIndex,
  at: Weight,
  reach: Reach,
  knots: [Sucker?; pair_count],
  flicked_at: Weight,
  stiffened_at: Weight?,
  has_knot: [Bool; pair_count],
) {
  set_time_limit(120s)
  var squid = Squid()
  for pair in 0..pair_count {
    if knots[pair] is some(weight) { squid.contacts[pair] = :clinging(weight) }
  }

  squid.close_gaps()
  touches.flick(edit squid.arms[index], flicked_at, 1.0)
  if stiffened_at is some(weight) { touches.stiffen(edit squid.arms[index], weight) }
  hand = Pinch { target: squid.places(index)[at] + gap * reach / 100, has_knot }
  at_first = shaking_under(edit squid, index, at, hand, 1000)
  _ = shaking_under(edit squid, index, at, hand, 4000)

  // The water alone would leave about a twelfth.
  expect shaking_under(edit squid, index, at, hand, 1000) < at_first / 2
}

test "ripples die down under a still hand that strains at a knot, or holds one of many" {
  set_time_limit(120s)
  (index, at, reach, knots, flicked_at) = each(
    (2, 30, 80, [36, 36, 0, 0, 0, 0, 0], 16),
    (1, 20, 0, [20, 20, 20, 20, 0, 0, 0], 20),
    (3, 28, 84, [0, 0, 0, 32, 0, 36, 36], 35),
    (3, 28, 84, [0, 0, 0, 0, 0, 36, 36], 35),
    (4, 20, 0, [29, 34, 30, 22, 23, 34, 38], 36),
    (0, 45, 27, [26, 22, 20, 35, 45, 38, 44], 19),
  )

  var squid = Squid()
  for pair, knot in knots {
    if Sucker.of(knot) is some(weight) { squid.contacts[pair] = :clinging(weight) }
  }

  squid.close_gaps()
  touches.flick(edit squid.arms[index], flicked_at, 1.0)
  hand = Pinch { target: squid.places(index)[at] + gap * reach / 100 }
  at_first = shaking_under(edit squid, index, at, hand, 1000)
  _ = shaking_under(edit squid, index, at, hand, 20_000)
  expect shaking_under(edit squid, index, at, hand, 1000) < at_first / 10
}

import ./arm { Arm, gap }
import ./springs { slack, stiffest }
import ./squid { Pair }

// The arms hang at x = 125, 225 and so on. Arm 3 runs from y = 258.6 to 708, at 9.36 a spring.
const area = Stage { width: 950.0, height: 800.0 }

// Presses at the first point, and takes `seconds` to reach each of the others.
fn gesture(tool: Tool, path: [(F64, F64)], seconds: F64 = 0.1) -> Squid {
  var animal = Squid()
  var hand = Hand(tool, Point { x: path[0].0, y: path[0].1 }, 0.0)
  hand.press(edit animal, area)
  for i in 1..path.size {
    hand.move(edit animal, area, Point { x: path[i].0, y: path[i].1 }, F64(i) * seconds)
  }

  animal
}

fn flicked(index: ArmIndex, weight: Weight, strength: Strength) -> Squid {
  var animal = Squid()
  touches.flick(edit animal.arms[index], weight, strength)
  animal
}

fn moving_arms(animal: Squid) -> List<Int> {
  [0, 1, 2, 3, 4, 5, 6, 7].filter(index => animal.motions()[index] > 0)
}

test "a tap flicks the nearest weight away from the finger" {
  expect gesture(:flick, [(400.0, 455.0)]) == flicked(3, 20, 0.8)
  expect gesture(:flick, [(460.0, 549.0)]) == flicked(3, 30, -0.8)
}

test "a press above, below or beside the arms does nothing" (tool: Tool) {
  for point in [(425.0, 100.0), (425.0, 760.0), (30.0, 455.0)] {
    expect gesture(tool, [point]) == Squid()
  }
}

test "one long sweep flicks every arm that it crosses" {
  expect moving_arms(gesture(:flick, [(30.0, 455.0), (480.0, 455.0)])) == [0, 1, 2, 3]
  expect moving_arms(gesture(:flick, [(30.0, 750.0), (900.0, 750.0)])).is_empty()
}

test "a faster sweep flicks harder" {
  path = [(30.0, 455.0), (130.0, 455.0)]
  expect gesture(:flick, path, seconds: 0.05) == flicked(0, 23, 1.0)
  expect gesture(:flick, path, seconds: 1.0) == flicked(0, 23, 0.45 + 1.0 / 16.0)
}

test "a hand doesn't flick an arm twice as it catches up with it" {
  animal = gesture(:flick, [(420.0, 455.0), (430.0, 455.0), (470.0, 455.0)])
  expect animal == flicked(3, 20, 0.8)
}

test "a quick rub reaches every weight on its way" {
  stiffness = gesture(:stiffen, [(425.0, 268.0), (425.0, 549.0)]).arms[3].stiffness
  expect stiffness[..31].all(spring => spring == stiffest) and stiffness[47] == slack

  combed = gesture(:stroke, [(425.0, 268.0), (425.0, 549.0)]).arms[3].outline()
  expect combed[10..30].count(offset => offset != 0) == 20
    and combed[30..].all(offset => offset == 0)
}

test "a pinch keeps its weight under a hand that has stopped" {
  var animal = Squid(), hand = Hand(:pinch, Point { x: 425.0, y: 455.0 }, 0.0)
  hand.press(edit animal, area)
  hand.move(edit animal, area, Point { x: 475.0, y: 600.0 }, 0.1)
  for _ in 0..1000 {
    hand.keep_hold(edit animal, area)
    animal.tick(1500)
  }

  expect (animal.places(3)[20] - gap * 7 / 2).abs() < gap / 50
}

type HandId = Int where 0 <= it < 3
type Percent = Int where 0 <= it <= 100

// A point is in percent of the stage's width and height.
type Move =
  | press(HandId, Tool, Percent, Percent)
  | slide(HandId, Percent, Percent)
  | lift(HandId)
  | join(Pair)
  | tug(Pair)

type Moves = List<Move> where it.size <= 24

fn point_in(stage: Stage, across: Percent, down: Percent) -> Point {
  Point { x: stage.width * F64(across) / 100.0, y: stage.height * F64(down) / 100.0 }
}

// The outer arms hang from higher elbows, so the two weights of a knot aren't quite level.
fn is_drawn_together(stage: Stage, animal: Squid, pair: Pair, at: Weight) -> Bool {
  (left, right) = (stage.points(animal, pair)[at], stage.points(animal, pair + 1)[at])
  (left.x - right.x).abs() < 0.01 and (left.y - right.y).abs() < stage.height / 40.0
}

test "whatever three fingers do at once, knots are drawn closed, and the squid comes to rest" (
  moves: Moves,
  is_phone: Bool,
) {
  set_time_limit(120s)
  stage = if is_phone { Stage { width: 360.0, height: 420.0 } } else { area }
  var animal = Squid(), hands = Map<HandId, Hand>()
  for order, move in moves {
    seconds = F64(order) / 10.0
    match move {
      :press(id, tool, across, down) => {
        var hand = Hand(tool, point_in(stage, across, down), seconds)
        hand.press(edit animal, stage)
        hands[id] = hand
      }
      :slide(id, across, down) => if edit hands.get(id) is some(hand) {
        hand.move(edit animal, stage, point_in(stage, across, down), seconds)
      }
      :lift(id) => _ = hands.swap_remove(id)
      :join(pair) => animal.join(pair)
      :tug(pair) => animal.tug(pair)
    }

    for _ in 0..10 {
      for _, edit hand in hands { hand.keep_hold(edit animal, stage) }
      contacts = copy animal.contacts
      animal.tick(400)
      for pair, contact in contacts {
        if contact is :clinging(at) { expect is_drawn_together(stage, animal, pair, at) }
      }
    }
  }

  animal.leave_alone(3500, 400)
  expect moving_arms(animal).is_empty()
}

// Moves a flicking hand steadily to `x`, as time passes, and counts the flicks that each arm gets.
fn flicks_on_way(edit animal: Squid, edit hand: Hand, x: F64, ticks: Int) -> [Int; arm_count] {
  from = copy hand.at
  var flicks = [0; arm_count]
  for tick in 1..=ticks {
    before = copy animal.arms
    to = Point { x: from.x + (x - from.x) * F64(tick) / F64(ticks), y: from.y }
    hand.move(edit animal, area, to, hand.time + 0.01)
    for index, limb in animal.arms {
      if limb != before[index] { flicks[index] += 1 }
    }

    animal.tick(2400)
  }

  flicks
}

test "a sweep across two clinging arms flicks each of them once" {
  var animal = Squid(), hand = Hand(:flick, Point { x: 10.0, y: 680.0 }, 0.0)
  animal.join(3)
  expect flicks_on_way(edit animal, edit hand, 940.0, 232) == [1; arm_count]
}

// Every arm hangs past these heights.
type Height = Int where 280 <= it <= 700
type Ticks = Int where 1 <= it <= 1200

test "a sweep across the stage flicks each arm just once, however they ripple and cling" (
  joined: [Bool; pair_count],
  flicked_at: [Weight?; arm_count],
  height: Height,
  ticks: Ticks,
  is_rightward: Bool,
) {
  set_time_limit(120s)
  var animal = Squid()
  for pair in 0..pair_count {
    if joined[pair] { animal.join(pair) }
  }

  for index, place in flicked_at {
    if place is some(weight) { touches.flick(edit animal.arms[index], weight, 1.0) }
  }

  (from, to) = if is_rightward { (-200.0, 1150.0) } else { (1150.0, -200.0) }
  var hand = Hand(:flick, Point { x: from, y: F64(height) }, 0.0)
  expect flicks_on_way(edit animal, edit hand, to, ticks) == [1; arm_count]
}

test "a hand that goes back, across the arms or over their tops, flicks each one again" {
  (height, on_way_back) = each((455.0, 1), (100.0, 0))
  var animal = Squid(), hand = Hand(:flick, Point { x: 10.0, y: 455.0 }, 0.0)
  _ = flicks_on_way(edit animal, edit hand, 940.0, 50)
  hand.move(edit animal, area, Point { x: 940.0, y: height }, hand.time)
  expect flicks_on_way(edit animal, edit hand, 10.0, 50) == [on_way_back; arm_count]
  hand.move(edit animal, area, Point { x: 10.0, y: 455.0 }, hand.time)
  expect flicks_on_way(edit animal, edit hand, 940.0, 50) == [1; arm_count]
}

test "a slow sweep flicks an arm that swings to meet it" {
  var animal = Squid(), hand = Hand(:flick, Point { x: 10.0, y: 450.0 }, 0.0)
  for index in 0..arm_count { touches.flick(edit animal.arms[index], 10 + 4 * index, 1.0) }
  animal.leave_alone(300, 2400)
  expect flicks_on_way(edit animal, edit hand, 940.0, 930) == [1; arm_count]
}

test "a finger that only trembles doesn't flick the arm that swings past it" {
  var animal = flicked(3, 20, 1.0), hand = Hand(:flick, Point { x: 428.0, y: 600.0 }, 0.0)
  for tick in 0..2000 {
    before = copy animal.arms
    hand.move(edit animal, area, Point { x: 428.0 + F64(tick % 2), y: 600.0 }, F64(tick) / 100.0)
    expect animal.arms == before
    animal.tick(2400)
  }
}

test "a stroking finger that wavers midway between two weights adds nothing" {
  var animal = Squid(), hand = Hand(:stroke, Point { x: 425.0, y: 459.0 }, 0.0)
  hand.press(edit animal, area)
  pressed = copy animal
  for step in 1..=300 {
    hand.move(edit animal, area, Point { x: 425.0, y: 459.0 + F64(step % 2) }, F64(step) / 5.0)
    expect animal == pressed
  }
}

// In halves of a pixel, from where a hand came to rest.
type Waver = Int where -4 <= it <= 4
type Wavers = List<(Waver, Waver)> where it.size <= 40
type Arrival = Int where -30 <= it <= 30

test "a hand that came to rest, anywhere and from any side, adds nothing while it wavers" (
  is_stroke: Bool,
  is_phone: Bool,
  height: Percent,
  arrival: (Arrival, Arrival),
  wavers: Wavers,
) {
  stage = if is_phone { Stage { width: 320.0, height: 307.0 } } else { area }
  rest = Point { x: stage.elbow(3).x, y: stage.height * (0.33 + 0.0037 * F64(height)) }
  from = Point { x: rest.x - 5.0 * F64(arrival.0), y: rest.y - 5.0 * F64(arrival.1) }
  var animal = Squid(), hand = Hand(if is_stroke { :stroke } else { :flick }, from, 0.0)
  hand.press(edit animal, stage)
  hand.move(edit animal, stage, rest, 0.1)
  for step, (across, down) in wavers {
    animal.leave_alone(20, 2400)
    before = copy animal
    to = Point { x: rest.x + F64(across) / 2.0, y: rest.y + F64(down) / 2.0 }
    hand.move(edit animal, stage, to, 0.3 + F64(step) / 5.0)
    expect animal == before
  }
}

// In hundredths of a second.
type Delay = Int where 1 <= it <= 300
type Delays = List<Delay> where 1 <= it.size <= 8

test "a stroke of a pixel at a time combs what a quick one does, however slowly it's made" (
  height: Height,
  is_downward: Bool,
  delays: Delays,
) {
  (top, way) = (F64(min(height, 640)), if is_downward { 1.0 } else { -1.0 })
  from = Point { x: 425.0, y: if is_downward { top } else { top + 60.0 } }
  var animal = Squid(), hand = Hand(:stroke, from, 0.0), seconds = 0.0
  hand.press(edit animal, area)
  for pixels in 1..=60 {
    seconds += F64(delays[pixels % delays.size]) / 100.0
    hand.move(edit animal, area, Point { x: from.x, y: from.y + way * F64(pixels) }, seconds)
  }

  // Its last four pixels may have been a waver.
  expect [56.0, 57.0, 58.0, 59.0, 60.0].any(length => {
    animal == gesture(:stroke, [(from.x, from.y), (from.x, from.y + way * length)])
  })
}

// Moves a pinching hand steadily to `x`, as time passes.
fn draw_to(edit animal: Squid, edit hand: Hand, x: F64, ticks: Int) {
  from = copy hand.at
  for tick in 1..=ticks {
    to = Point { x: from.x + (x - from.x) * F64(tick) / F64(ticks), y: from.y }
    hand.move(edit animal, area, to, 0.0)
    hand.keep_hold(edit animal, area)
    animal.tick(2400)
  }
}

fn pinching(edit animal: Squid, spot: Spot) -> Hand {
  var hand = Hand(:pinch, area.point_of(animal, spot), 0.0)
  hand.press(edit animal, area)

  // At a knot, the other arm is just as near.
  hand.spot = spot
  hand
}

fn tugged_apart(pair: Pair) -> Squid {
  var animal = Squid()
  animal.join(pair)
  animal.tug(pair)
  animal.leave_alone(200, 2400)
  animal
}

test "arms that were tugged apart cling again when they're led together gently" {
  var animal = tugged_apart(3)
  var hand = pinching(edit animal, Spot { arm: 3, weight: 30 })
  draw_to(edit animal, edit hand, 535.0, 200)
  draw_to(edit animal, edit hand, 535.0, 1000)
  expect animal.is_clinging(3)
}

type LowerWeight = Weight where it >= 20

test "at any pace, leading either arm to the other undoes a tug" (
  pair: Pair,
  is_rightward: Bool,
  weight: LowerWeight,
  ticks: Ticks,
) {
  set_time_limit(120s)
  (led, other) = if is_rightward { (pair, pair + 1) } else { (pair + 1, pair) }
  var animal = tugged_apart(pair)
  var hand = pinching(edit animal, Spot { arm: led, weight })
  x = area.elbow(other).x + if is_rightward { 10.0 } else { -10.0 }
  draw_to(edit animal, edit hand, x, ticks)
  draw_to(edit animal, edit hand, x, 200)
  expect animal.is_clinging(pair)
}

test "one pinch can tug an arm away, keep it shy while it rests, and lead it back" {
  var animal = Squid()
  animal.join(3)
  var hand = pinching(edit animal, Spot { arm: 3, weight: 30 })
  for (x, ticks) in [(405.0, 5), (405.0, 100), (408.0, 5), (408.0, 100)] {
    draw_to(edit animal, edit hand, x, ticks)
  }

  expect animal.contacts[3] is :shy(500..=600)
  draw_to(edit animal, edit hand, 535.0, 300)
  expect animal.is_clinging(3)
}

// Arms 4 and 5 of the page, which are 3 and 4 here, knotted at weight 36 and x = 475.
fn knotted() -> Squid {
  var animal = Squid()
  animal.join(3)
  animal
}

test "a trembling press beside a knot draws it over, and doesn't part it" {
  aside = each(-50.0, 50.0)
  var animal = knotted()
  knot = area.point_of(animal, Spot { arm: 3, weight: 36 })
  var hand = Hand(:pinch, Point { x: knot.x + aside, y: knot.y }, 0.0)
  hand.press(edit animal, area)
  for tick in 0..500 {
    draw_to(edit animal, edit hand, knot.x + aside + [0.0, 2.0, 0.0, -2.0][tick % 4], 1)
    expect animal.is_clinging(3)
  }

  for index in [3, 4] {
    expect area.point_of(animal, Spot { arm: index, weight: 36 }).x.is_near(knot.x + aside, 15.0)
  }
}

test "a join that swings an arm from under a still hand holds" {
  weight = each(36, 46)
  var animal = Squid()
  var hand = pinching(edit animal, Spot { arm: 3, weight })
  draw_to(edit animal, edit hand, 425.0, 20)
  animal.join(3)
  draw_to(edit animal, edit hand, 425.0, 500)
  expect animal.contacts[3] == :clinging(36)
}

// What can happen round some hands that are down, without their going anywhere.
type Upset = press(Percent, Percent) | join(Pair) | flick(ArmIndex, Weight, Bool) | resize
type Upsets = List<Upset> where it.size <= 12

test "hands that keep still never part two arms, whatever happens round them" (
  joined: [Bool; pair_count],
  upsets: Upsets,
) {
  set_time_limit(120s)
  var stage = area, animal = Squid(), hands = List<Hand>()
  for pair in 0..pair_count {
    if joined[pair] { animal.join(pair) }
  }

  for upset in upsets {
    match upset {
      :press(across, down) => {
        var hand = Hand(:pinch, point_in(stage, across, down), 0.0)
        hand.press(edit animal, stage)
        hands.push(hand)
      }
      :join(pair) => animal.join(pair)
      :flick(index, weight, is_rightward) => {
        touches.flick(edit animal.arms[index], weight, if is_rightward { 1.0 } else { -1.0 })
      }
      :resize => stage = if stage == area { Stage { width: 360.0, height: 420.0 } } else { area }
    }

    for tick in 0..30 {
      before = copy animal.contacts
      for edit hand in hands {
        x = hand.at.x + if tick % 2 == 0 { 2.0 } else { -2.0 }
        hand.move(edit animal, stage, Point { x, y: hand.at.y }, 0.0)
        hand.keep_hold(edit animal, stage)
      }

      animal.tick(2400)
      for pair, contact in before {
        if contact is :clinging(_) { expect animal.contacts[pair] == contact }
      }
    }
  }
}

test "a move counts toward a tug for a second, if it's over a tenth of a gap and the right way" {
  (x, ticks, is_parted) =
    each((414.0, 99, true), (414.0, 100, false), (416.0, 1, false), (436.0, 1, false))

  var animal = Squid()
  var hand = pinching(edit animal, Spot { arm: 3, weight: 36 })
  draw_to(edit animal, edit hand, x, 1)
  draw_to(edit animal, edit hand, x, ticks - 1)

  // This swings the arm about half a gap to the right of the hand.
  animal.join(3)
  hand.keep_hold(edit animal, area)
  expect animal.is_clinging(3) != is_parted
}

// Moves a pinching hand by some gaps, and keeps it there for two seconds.
fn move_by(edit animal: Squid, edit hand: Hand, gaps: F64, ticks: Int) {
  x = hand.at.x + gaps * area.spacing()
  draw_to(edit animal, edit hand, x, ticks)
  draw_to(edit animal, edit hand, x, 200)
}

fn yank(edit animal: Squid, spot: Spot, way: F64) {
  var hand = pinching(edit animal, spot)
  move_by(edit animal, edit hand, 0.8 * way, 10)
}

test "a yank at a knot, below it or just above it parts the arms either way" {
  (index, weight, way) = (each(3, 4), each(33, 36, 46), each(-1.0, 1.0))
  var animal = knotted()
  yank(edit animal, Spot { arm: index, weight }, way)
  expect not animal.is_clinging(3)
  animal.leave_alone(500, 2400)
  expect not animal.is_clinging(3)
}

test "higher up, only a yank toward the arm's own side parts them" {
  (index, own_side) = each((3, -1.0), (4, 1.0))
  (weight, way) = (each(18, 32), each(-1.0, 1.0))
  var animal = knotted()
  yank(edit animal, Spot { arm: index, weight }, way)
  expect animal.is_clinging(3) == (way != own_side)
}

test "a gentle pull at a knot draws both arms along, either way" {
  (index, way) = (each(3, 4), each(-1.0, 1.0))
  var animal = knotted()
  var hand = pinching(edit animal, Spot { arm: index, weight: 36 })
  move_by(edit animal, edit hand, 0.5 * way, 400)
  expect animal.contacts[3] == :clinging(36)
  for drawn in [3, 4] {
    expect area.point_of(animal, Spot { arm: drawn, weight: 36 }).x.is_near(hand.at.x, 15.0)
  }
}

test "leading one arm into another doesn't part them by overshooting" {
  var animal = Squid()
  var hand = pinching(edit animal, Spot { arm: 3, weight: 40 })
  draw_to(edit animal, edit hand, 535.0, 20)
  draw_to(edit animal, edit hand, 535.0, 20)
  knot = copy animal.contacts[3]
  draw_to(edit animal, edit hand, 535.0, 1000)
  expect knot is :clinging(_) and animal.contacts[3] == knot
}

test "each of an arm's two knots is judged by itself, so one yank may part both" {
  (weight, keeps_left_knot) = each((18, true), (40, false))
  var animal = knotted()
  animal.join(2)
  yank(edit animal, Spot { arm: 3, weight }, -1.0)
  expect animal.is_clinging(2) == keeps_left_knot and not animal.is_clinging(3)
}

type Depth = Int where -3 <= it <= 27
type YankTicks = Int where 1 <= it <= 20

test "any knot that a pinch takes can be yanked apart, either way, and stays so" (
  pair: Pair,
  knot: LowerWeight,
  below_knot: Depth,
  takes_left_arm: Bool,
  is_rightward: Bool,
  ticks: YankTicks,
) {
  set_time_limit(120s)
  var animal = knotted_at(pair, knot)
  spot = Spot {
    arm: if takes_left_arm { pair } else { pair + 1 },
    weight: min(knot + below_knot, 47),
  }

  var hand = pinching(edit animal, spot)
  move_by(edit animal, edit hand, if is_rightward { 0.8 } else { -0.8 }, ticks)
  expect animal.contacts[pair] is :shy(580..=600)
}

// Bends one weight of an arm across to its neighbor, so that they cling just there.
fn knotted_at(pair: Pair, knot: LowerWeight) -> Squid {
  var animal = Squid()
  animal.arms[pair].strains[knot] = 2 * gap
  animal.tick(2400)
  animal.arms = [Arm {}; arm_count]
  animal.leave_alone(1500, 2400)
  animal
}

// The rules of a tug, for one hand, as README.md gives them. The stage's gap is 100 pixels.
type TugModel {
  spot: Spot,
  // Each place where the hand has been, and the tick before which it was last there.
  visits: List<(F64, Int)> = [],
  // The pairs that were clinging when it took hold, and haven't parted since.
  older_knots: [Bool; pair_count],
}

fn TugModel.tugs(self, animal: Squid, pair: Pair, x: F64, now: Int) -> Bool {
  :clinging(knot) = animal.contacts[pair] else return false
  if @spot.arm != pair and @spot.arm != pair + 1 { return false }
  own_side = if @spot.arm == pair { -1.0 } else { 1.0 }
  is_two_way = @older_knots[pair] and knot - @spot.weight <= 3
  [-1.0, 1.0].any(way => {
    (is_two_way or way == own_side)
      and way * (x - area.point_of(animal, @spot).x) > 40.0
      and @visits.any(((was, until)) => now - until < 100 and way * (x - was) > 10.0)
  })
}

// So that they often meet, the steps keep to three arms and the two pairs between them.
type MiddleArm = Int where 3 <= it <= 5
type MiddlePair = Int where 3 <= it <= 4
type NearKnot = Int where 28 <= it <= 42

// In threes of pixels at each tick, so that no move is exactly a tenth of a gap.
type Pace = Int where -8 <= it <= 8
type Rest = Int where 0 <= it <= 120

type Step =
  | grab(MiddleArm, NearKnot)
  | slide(Pace, YankTicks)
  | rest(Rest)
  | link(MiddlePair)
  | retie(MiddlePair)

type Steps = List<Step> where it.size <= 30

fn grab(edit animal: Squid, spot: Spot) -> (Hand, TugModel) {
  var older_knots = [false; pair_count]
  for pair in 0..pair_count { older_knots[pair] = animal.is_clinging(pair) }

  (pinching(edit animal, spot), TugModel { spot, older_knots })
}

test "a pinch parts just the arms that the rules say, whatever it and the links do" (
  joined: [Bool; 2],
  first: (MiddleArm, NearKnot),
  steps: Steps,
) {
  set_time_limit(120s)
  var animal = Squid(), now = 0
  for pair in 3..=4 {
    if joined[pair - 3] { animal.join(pair) }
  }

  var (hand, model) = grab(edit animal, Spot { arm: first.0, weight: first.1 })
  for step in steps {
    var pixels = 0, ticks = 0
    match step {
      :grab(index, weight) => (hand, model) = grab(edit animal, Spot { arm: index, weight })
      :slide(pace, length) => (pixels, ticks) = (3 * pace, length)
      :rest(length) => ticks = length
      :link(pair) => {
        if animal.is_clinging(pair) { animal.tug(pair) } else { animal.join(pair) }
        model.older_knots[pair] = false
      }
      :retie(pair) => {
        animal.tug(pair)
        animal.join(pair)
        model.older_knots[pair] = false
      }
    }

    for _ in 0..ticks {
      model.visits.push((hand.at.x, now))
      if pixels != 0 {
        hand.move(edit animal, area, Point { x: hand.at.x + F64(pixels), y: hand.at.y }, 0.0)
      }

      before = copy animal
      hand.keep_hold(edit animal, area)
      for pair in 0..pair_count {
        is_tug = model.tugs(before, pair, hand.at.x, now)
        expect animal.is_clinging(pair) == (before.is_clinging(pair) and not is_tug)
        if is_tug { model.older_knots[pair] = false }
      }

      animal.tick(2400)
      now += 1
    }
  }
}

// The least hundredths of a gap that part a knot, if they're crossed in this many ticks.
fn shortest_tug(spot: Spot, way: F64, ticks: Int) -> Int {
  for hundredths in 0..200 by 2 {
    var animal = knotted()
    var hand = pinching(edit animal, spot)
    draw_to(edit animal, edit hand, hand.at.x + way * F64(hundredths), ticks)
    if not animal.is_clinging(3) { return hundredths }
  }

  panic("nothing parts them")
}

test "a knot is about as easy to tug one way as the other" {
  (weight, ticks) = (each(33, 36, 46), each(10, 50))
  spot = Spot { arm: 3, weight }
  (left, right) = (shortest_tug(spot, -1.0, ticks), shortest_tug(spot, 1.0, ticks))
  expect (left - right).abs() <= 2 and 40 < left < 80
}

test "two fingers can yank a knot's crossed tails away from each other" {
  var animal = knotted()
  var hands = [3, 4].map(index => pinching(edit animal, Spot { arm: index, weight: 46 }))
  for tick in 0..200 {
    for order, edit hand in hands {
      x = hand.at.x + if order == 0 { 8.0 } else { -8.0 }
      if tick < 10 { hand.move(edit animal, area, Point { x, y: hand.at.y }, 0.0) }

      hand.keep_hold(edit animal, area)
    }

    animal.tick(2400)
  }

  expect animal.contacts[3] is :shy(600..=610)
}

test "after a yank toward the other arm, a hand that has stopped or turned back leads it again" {
  (rest, back) = each((110, 0.0), (1, 15.0))
  var animal = knotted()
  var hand = pinching(edit animal, Spot { arm: 3, weight: 36 })
  for (x, ticks) in [(530.0, 5), (530.0, rest), (530.0 - back, 1), (533.0 - back, 1)] {
    draw_to(edit animal, edit hand, x, ticks)
  }

  expect animal.contacts[3] is :shy(600..=800)
  draw_to(edit animal, edit hand, 560.0, 10)
  expect animal.contacts[3] is not :shy(1..=800)
}

test "a pinch that has yanked a knot apart can lead the arms together, and overshoot" {
  var animal = knotted()
  var hand = pinching(edit animal, Spot { arm: 3, weight: 36 })
  for (gaps, ticks) in [(0.8, 10), (-1.3, 100)] { move_by(edit animal, edit hand, gaps, ticks) }

  expect not animal.is_clinging(3)
  move_by(edit animal, edit hand, 1.5, 20)
  expect animal.is_clinging(3)
}

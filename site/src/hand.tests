// What's true of every tool, and of Stroke and Stiffen. Flick has sweep.tests, and Pinch has
// pinching.tests, tug.tests and tug_model.tests.
import ./hand_helpers { Height, Percent, area, gesture, moving_arms, point_in }
import ./springs { slack, stiffest }
import ./squid { Pair }

// The other files' tests can't reach into a Hand, so they use these two.
pub fn time_of(hand: Hand) -> F64 { hand.time }

pub fn pinch_at(edit animal: Squid, spot: Spot) -> Hand {
  var hand = Hand(:pinch, area.point_of(animal, spot), 0.0)
  hand.press(edit animal, area)

  // At a knot, the other arm is just as near.
  hand.spot = spot
  hand
}

test "a press above, below or beside the arms does nothing" (tool: Tool) {
  for point in [(425.0, 100.0), (425.0, 760.0), (30.0, 455.0)] {
    expect gesture(tool, [point]) == Squid()
  }
}

test "a quick rub reaches every weight on its way" {
  stiffness = gesture(:stiffen, [(425.0, 268.0), (425.0, 549.0)]).arms[3].stiffness
  expect stiffness[..31].all(spring => spring == stiffest) and stiffness[47] == slack

  combed = gesture(:stroke, [(425.0, 268.0), (425.0, 549.0)]).arms[3].outline()
  expect combed[10..30].count(offset => offset != 0) == 20
    and combed[30..].all(offset => offset == 0)
}

type HandId = Int where 0 <= it < 3

// A point is in percent of the stage's width and height.
type Move =
  | press(HandId, Tool, Percent, Percent)
  | slide(HandId, Percent, Percent)
  | lift(HandId)
  | join(Pair)
  | tug(Pair)

type Moves = List<Move> where it.size <= 24

// The outer arms hang from higher elbows, so the two weights of a knot aren't quite level.
fn is_drawn_together(stage: Stage, animal: Squid, pair: Pair, at: Weight) -> Bool {
  (left, right) = (stage.points(animal, pair)[at], stage.points(animal, pair + 1)[at])
  (left.x - right.x).abs() < 0.01 and (left.y - right.y).abs() < stage.height / 40.0
}

test "whatever three fingers do at once, knots are drawn closed, and the squid comes to rest" (
  moves: Moves,
  is_phone: Bool,
) {
  set_time_limit(120s)
  stage = if is_phone { Stage { width: 360.0, height: 420.0 } } else { area }
  var animal = Squid(), hands = Map<HandId, Hand>()
  for order, move in moves {
    seconds = F64(order) / 10.0
    match move {
      :press(id, tool, across, down) => {
        var hand = Hand(tool, point_in(stage, across, down), seconds)
        hand.press(edit animal, stage)
        hands[id] = hand
      }
      :slide(id, across, down) => if edit hands.get(id) is some(hand) {
        hand.move(edit animal, stage, point_in(stage, across, down), seconds)
      }
      :lift(id) => _ = hands.swap_remove(id)
      :join(pair) => animal.join(pair)
      :tug(pair) => animal.tug(pair)
    }

    for _ in 0..10 {
      for _, edit hand in hands { hand.keep_hold(edit animal, stage) }
      contacts = copy animal.contacts
      animal.tick(400)
      for pair, contact in contacts {
        if contact is :clinging(at) { expect is_drawn_together(stage, animal, pair, at) }
      }
    }
  }

  animal.leave_alone(3500, 400)
  expect moving_arms(animal).is_empty()
}

test "a stroking finger that wavers midway between two weights adds nothing" {
  var animal = Squid(), hand = Hand(:stroke, Point { x: 425.0, y: 459.0 }, 0.0)
  hand.press(edit animal, area)
  pressed = copy animal
  for step in 1..=300 {
    hand.move(edit animal, area, Point { x: 425.0, y: 459.0 + F64(step % 2) }, F64(step) / 5.0)
    expect animal == pressed
  }
}

// In halves of a pixel, from where a hand came to rest.
type Waver = Int where -4 <= it <= 4
type Wavers = List<(Waver, Waver)> where it.size <= 40
type Arrival = Int where -30 <= it <= 30

test "a hand that came to rest, anywhere and from any side, adds nothing while it wavers" (
  is_stroke: Bool,
  is_phone: Bool,
  height: Percent,
  arrival: (Arrival, Arrival),
  wavers: Wavers,
) {
  stage = if is_phone { Stage { width: 320.0, height: 307.0 } } else { area }
  rest = Point { x: stage.elbow(3).x, y: stage.height * (0.33 + 0.0037 * F64(height)) }
  from = Point { x: rest.x - 5.0 * F64(arrival.0), y: rest.y - 5.0 * F64(arrival.1) }
  var animal = Squid(), hand = Hand(if is_stroke { :stroke } else { :flick }, from, 0.0)
  hand.press(edit animal, stage)
  hand.move(edit animal, stage, rest, 0.1)
  for step, (across, down) in wavers {
    animal.leave_alone(20, 2400)
    before = copy animal
    to = Point { x: rest.x + F64(across) / 2.0, y: rest.y + F64(down) / 2.0 }
    hand.move(edit animal, stage, to, 0.3 + F64(step) / 5.0)
    expect animal == before
  }
}

// In hundredths of a second.
type Delay = Int where 1 <= it <= 300
type Delays = List<Delay> where 1 <= it.size <= 8

test "a stroke of a pixel at a time combs what a quick one does, however slowly it's made" (
  height: Height,
  is_downward: Bool,
  delays: Delays,
) {
  (top, way) = (F64(min(height, 640)), if is_downward { 1.0 } else { -1.0 })
  from = Point { x: 425.0, y: if is_downward { top } else { top + 60.0 } }
  var animal = Squid(), hand = Hand(:stroke, from, 0.0), seconds = 0.0
  hand.press(edit animal, area)
  for pixels in 1..=60 {
    seconds += F64(delays[pixels % delays.size]) / 100.0
    hand.move(edit animal, area, Point { x: from.x, y: from.y + way * F64(pixels) }, seconds)
  }

  // Its last four pixels may have been a waver.
  expect [56.0, 57.0, 58.0, 59.0, 60.0].any(length => {
    animal == gesture(:stroke, [(from.x, from.y), (from.x, from.y + way * length)])
  })
}

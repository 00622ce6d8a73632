// Compares a pinching hand with a plain model of a tug, which shares no code with it.
import ./hand { Hand, pinch_at }
import ./hand_helpers { YankTicks, area }
import ./squid { Pair, Squid, pair_count }
import ./stage { Point, Spot }

// The rules of a tug, for one hand, as README.md gives them. The stage's gap is 100 pixels.
type TugModel {
  spot: Spot,
  // Each place where the hand has been, and the tick before which it was last there.
  visits: List<(F64, Int)> = [],
  // The pairs that were clinging when it took hold, and haven't parted since.
  older_knots: [Bool; pair_count],
}

fn TugModel.tugs(self, animal: Squid, pair: Pair, x: F64, now: Int) -> Bool {
  :clinging(knot) = animal.contacts[pair] else return false
  if @spot.arm != pair and @spot.arm != pair + 1 { return false }
  own_side = if @spot.arm == pair { -1.0 } else { 1.0 }
  is_two_way = @older_knots[pair] and knot - @spot.weight <= 3
  [-1.0, 1.0].any(way => {
    (is_two_way or way == own_side)
      and way * (x - area.point_of(animal, @spot).x) > 40.0
      and @visits.any(((was, until)) => now - until < 100 and way * (x - was) > 10.0)
  })
}

// So that they often meet, the steps keep to three arms and the two pairs between them.
type MiddleArm = Int where 3 <= it <= 5
type MiddlePair = Int where 3 <= it <= 4
type NearKnot = Int where 28 <= it <= 42

// In threes of pixels at each tick, so that no move is exactly a tenth of a gap.
type Pace = Int where -8 <= it <= 8
type Rest = Int where 0 <= it <= 120

type Step =
  | grab(MiddleArm, NearKnot)
  | slide(Pace, YankTicks)
  | rest(Rest)
  | link(MiddlePair)
  | retie(MiddlePair)

type Steps = List<Step> where it.size <= 30

fn grab(edit animal: Squid, spot: Spot) -> (Hand, TugModel) {
  var older_knots = [false; pair_count]
  for pair in 0..pair_count { older_knots[pair] = animal.is_clinging(pair) }

  (pinch_at(edit animal, spot), TugModel { spot, older_knots })
}

test "a pinch parts just the arms that the rules say, whatever it and the links do" (
  joined: [Bool; 2],
  first: (MiddleArm, NearKnot),
  steps: Steps,
) {
  set_time_limit(120s)
  var animal = Squid(), now = 0
  for pair in 3..=4 {
    if joined[pair - 3] { animal.join(pair) }
  }

  var (hand, model) = grab(edit animal, Spot { arm: first.0, weight: first.1 })
  for step in steps {
    var pixels = 0, ticks = 0
    match step {
      :grab(index, weight) => (hand, model) = grab(edit animal, Spot { arm: index, weight })
      :slide(pace, length) => (pixels, ticks) = (3 * pace, length)
      :rest(length) => ticks = length
      :link(pair) => {
        if animal.is_clinging(pair) { animal.tug(pair) } else { animal.join(pair) }
        model.older_knots[pair] = false
      }
      :retie(pair) => {
        animal.tug(pair)
        animal.join(pair)
        model.older_knots[pair] = false
      }
    }

    for _ in 0..ticks {
      model.visits.push((hand.at.x, now))
      if pixels != 0 {
        hand.move(edit animal, area, Point { x: hand.at.x + F64(pixels), y: hand.at.y }, 0.0)
      }

      before = copy animal
      hand.keep_hold(edit animal, area)
      for pair in 0..pair_count {
        is_tug = model.tugs(before, pair, hand.at.x, now)
        expect animal.is_clinging(pair) == (before.is_clinging(pair) and not is_tug)
        if is_tug { model.older_knots[pair] = false }
      }

      animal.tick(2400)
      now += 1
    }
  }
}

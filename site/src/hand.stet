// Turns the path of a finger or a mouse into touches.
import ./arm { Arm, Weight, gap, weight_count }
import ./pinching { KnotHold, Pinching }
import ./squid { Pair, Squid, keeps_clinging, pair_count }
import ./stage { Point, Spot, Stage }
import ./sweep { Sweep, tap_strength }
import ./touches

pub table Tool | label: Str | advice: Str {
  flick        | "Flick"    | "Tap an arm, or sweep across several. A faster sweep makes bigger ripples."
  stroke       | "Stroke"   | "Slide along an arm to comb fine, bright ripples into it."
  pinch        | "Pinch"    | "Hold an arm and bend it. Lead its lower half to a neighbor and they’ll cling."
  stiffen      | "Stiffen"  | "Rub a rippling arm to make it shiver. That wears off in 25 seconds."
}

// A hand that's at rest wavers by up to two pixels each way, so it's never this far from where it
// was, across or down.
const tremble = 4.5

// A stroking hand has come to rest once it has kept still for this many seconds.
const shortest_rest = 0.15

// A whole gesture in one step, for someone who presses a button and so traces no path.
pub fn Tool.use_on(self, edit limb: Arm, at: Weight) {
  match self {
    :flick => touches.flick(edit limb, at, tap_strength)
    :stroke => touches.stroke(edit limb, 0, weight_count - 1)
    :pinch => touches.pinch(edit limb, at, gap / 2)
    :stiffen => touches.stiffen(edit limb, at)
  }
}

// A hand's tool, with whatever that tool has to remember.
type Gesture =
  | flick(Sweep)
  // How far down the hand last went, which is negative if it went up.
  | stroke(descent: F64)
  | pinch(Pinching)
  | stiffen

pub type Hand {
  gesture: Gesture,
  pub readonly at: Point,
  // When it was there, in seconds.
  time: F64,
  // The weight that it's touching.
  pub readonly spot: Spot? = none,
}
  // A hand gets no knot after it has come down, and gets back none that it has lost.
  claim every method except [press] {
    every pair in 0..pair_count {
      (before, after) = (hold_on(old self, pair), hold_on(self, pair))
      after is :without or after == before or (before is :has(_) and after is :just_lost)
    }
  }

spec fn hold_on(hand: Hand, pair: Pair) -> KnotHold {
  if hand.gesture is :pinch(holding) { holding.knots[pair] } else { :without }
}

// A hand that touches nothing until it moves.
pub fn Hand.new(tool: Tool, at: Point, time: F64) -> Hand {
  gesture: Gesture = match tool {
    :flick => :flick(Sweep())
    :stroke => :stroke(0.0)
    :pinch => :pinch(Pinching(at.x))
    :stiffen => :stiffen
  }

  Hand { gesture, at, time }
}

pub fn Hand.tool(self) -> Tool {
  match @gesture {
    :flick(_) => :flick
    :stroke(_) => :stroke
    :pinch(_) => :pinch
    :stiffen => :stiffen
  }
}

// Touches the arm that's nearest, if any is within reach.
pub fn Hand.press(edit self, edit animal: Squid, area: Stage) {
  claim animal.contacts == (old animal).contacts

  // A new pinch has each knot that's there already, unless it's over three weights above it.
  claim if old self == Hand(:pinch, @at, @time) and @spot is some(spot) {
    every pair in 0..pair_count {
      is_taken = animal.contacts[pair] is :clinging(knot) and knot - spot.weight <= 3
      hold_on(self, pair) == if is_taken { :has(animal.partings[pair]) } else { :without }
    }
  }

  spot = area.spot_near(animal, @at) else return
  @spot = spot
  match edit @gesture {
    :flick(sweeping) => sweeping.tap(edit animal, area, spot, @at.x)
    :stroke(_) => {
      (from, to) = (max(spot.weight - 4, 0), min(spot.weight + 4, weight_count - 1))
      touches.stroke(edit animal.arms[spot.arm], from, to)
    }
    :pinch(holding) => holding.take_knots(animal, spot.weight)
    :stiffen => touches.stiffen(edit animal.arms[spot.arm], spot.weight)
  }
}

pub fn Hand.move(edit self, edit animal: Squid, area: Stage, to: Point, time: F64) {
  // No flick, stroke or stiffening is a tug.
  claim animal.contacts == (old animal).contacts

  // A flicking or stroking hand that has paused adds nothing while it wavers by two pixels each
  // way, even from one side of that to the other. It's left as it was, so that holds for the next
  // waver.
  spec is_waver = (to.x - old @at.x).abs() <= 4.0 and (to.y - old @at.y).abs() <= 4.0
  claim if old @tool() is :flick | :stroke and time - old @time >= 0.2 and is_waver {
    identical(animal, old animal) and identical(self, old self)
  }

  if @is_wavering(to, time) { return }
  match edit @gesture {
    :flick(sweeping) => sweeping.cross(edit animal, area, @at, to, time - @time)
    :stroke(descent) => {
      descent = to.y - @at.y
      @rub(edit animal, area, to)
    }
    :pinch(holding) => if @spot is not none { holding.move_on_from(@at.x) }
    :stiffen => @rub(edit animal, area, to)
  }

  @at = to
  @time = time
}

// Whether a move is only the tremble of a flicking or stroking hand that's at rest.
fn Hand.is_wavering(self, to: Point, time: F64) -> Bool {
  is_tremble = (to.x - @at.x).abs() < tremble and (to.y - @at.y).abs() < tremble
  match @gesture {
    :flick(_) => is_tremble

    // A stroke that's under way is followed by the pixel, until it stops or turns back. So the hand
    // rests just where the combing ended, and a waver has nothing left to finish.
    :stroke(descent) => {
      carries_on = time - @time < shortest_rest and (to.y - @at.y) * descent > 0.0
      is_tremble and not carries_on
    }
    :pinch(_) | :stiffen => false
  }
}

// Call this before each tick, since a pinch goes on while the hand keeps still.
pub fn Hand.keep_hold(edit self, edit animal: Squid, area: Stage) {
  // A hand can only part two arms by pinching one of them.
  claim every pair in 0..pair_count {
    keeps_clinging((old animal).contacts, animal.contacts, pair)
      or (old @tool() == :pinch and old @spot is some(spot) and pair <= spot.arm <= pair + 1)
  }

  // A hand that has kept within a tenth of a gap of where it is parts none, wherever the arms are.
  spec is_still = if old @gesture is :pinch(holding) {
    every trace in holding.trail {
      10 * (area.place_at(trace.x) - area.place_at(old @at.x)).abs() <= gap
    }
  }

  claim every pair in 0..pair_count {
    if is_still { keeps_clinging((old animal).contacts, animal.contacts, pair) }
  }

  // A pull away from an arm's own side only parts a knot that the hand has had all along.
  claim every pair in 0..pair_count {
    if old @spot is some(spot) and hold_on(old self, pair) != :has((old animal).partings[pair]) {
      pull = area.place_at(old @at.x) - (old animal).places(spot.arm)[spot.weight]
      is_toward_own_side = if spot.arm == pair { pull < 0 } else { pull > 0 }
      is_toward_own_side or keeps_clinging((old animal).contacts, animal.contacts, pair)
    }
  }

  spot = @spot else return
  if edit @gesture is :pinch(holding) { holding.tick(edit animal, area, spot, @at.x) }
}

// Touches every weight on the way to `to`, however far the hand has jumped.
fn Hand.rub(edit self, edit animal: Squid, area: Stage, to: Point) {
  before = @spot
  @spot = area.spot_near(animal, to)
  spot = @spot else return
  from = if before is some(earlier) and earlier.arm == spot.arm {
    earlier.weight
  } else {
    spot.weight
  }

  edit limb = animal.arms[spot.arm]
  if @gesture is :stroke(_) {
    touches.stroke(edit limb, from, spot.weight)
  } else {
    for weight in min(from, spot.weight)..=max(from, spot.weight) {
      touches.stiffen(edit limb, weight)
    }
  }
}

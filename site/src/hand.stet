// Turns the path of a finger or a mouse into touches.
import ./arm { Arm, Weight, gap, weight_count }
import ./holds { ArmIndex, arm_count }
import ./squid { Pair, Pinch, Squid, keeps_clinging, pair_count }
import ./stage { Point, Spot, Stage }
import ./touches { Strength }

pub table Tool | label: Str | advice: Str {
  flick        | "Flick"    | "Tap an arm, or sweep across several. A faster sweep makes bigger ripples."
  stroke       | "Stroke"   | "Slide along an arm to comb fine, bright ripples into it."
  pinch        | "Pinch"    | "Hold an arm and bend it. Lead its lower half to a neighbor and they’ll cling."
  stiffen      | "Stiffen"  | "Rub a rippling arm to make it shiver. That wears off in 25 seconds."
}

const tap_strength = 0.8
const softest_sweep = 0.45

// A sweep is as hard as it can be at this many arms a second.
const fastest_sweep = 16.0

// A hand has to draw back by this share of a gap before it can flick an arm the same way again.
const backswing = 0.25

// A hand that's at rest wavers by up to two pixels each way, so it's never this far from where it
// was, across or down.
const tremble = 4.5

// A stroking hand has come to rest once it has kept still for this many seconds.
const shortest_rest = 0.15

// A pinching hand leads its arm on purpose once it has moved by this share of a gap.
const shortest_lead = 0.1

// A pinching hand's move counts toward a tug for this many ticks, which is a second.
const trail_ticks = 100

// A pinch that's up to this many weights above a knot has the knot, as one below it does.
const knot_reach = 3

// A whole gesture in one step, for someone who presses a button and so traces no path.
pub fn Tool.use_on(self, edit limb: Arm, at: Weight) {
  match self {
    :flick => touches.flick(edit limb, at, tap_strength)
    :stroke => touches.stroke(edit limb, 0, weight_count - 1)
    :pinch => touches.pinch(edit limb, at, gap / 2)
    :stiffen => touches.stiffen(edit limb, at)
  }
}

// Which way a hand flicked an arm, and where the hand was.
data Flick { is_rightward: Bool, x: F64 }

// Where a pinching hand was, until it moved on this many ticks ago. This is in pixels, so that a
// hand doesn't seem to move when the stage changes size.
data Trace { x: F64, age: Int = 0 }

pub type Hand {
  pub readonly tool: Tool,
  pub readonly at: Point,
  // When it was there, in seconds.
  time: F64,
  // How far down it went in getting there, which is negative if it went up.
  descent: F64 = 0.0,
  // The weight that it's touching.
  pub readonly spot: Spot? = none,
  // A flick pushes an arm ahead of the hand, which mustn't flick it again as it catches up.
  last_flicks: [Flick?; arm_count] = [none; arm_count],
  // How far it was to the right of each arm at its last move, since an arm may swing to meet it.
  offsets: [F64; arm_count]? = none,
  // Where it came down, or last led an arm to.
  led_to: F64,
  trail: List<Trace> = [],
  // For each knot that it had when it took hold, how often that pair had been parted by then.
  knots: [Int?; pair_count] = [none; pair_count],
}
  // A hand gets no knot after it has come down.
  claim every method except [press] {
    every pair in 0..pair_count { @knots[pair] is none or @knots[pair] == old @knots[pair] }
  }

// A hand that touches nothing until it moves.
pub fn Hand.new(tool: Tool, at: Point, time: F64) -> Hand { Hand { tool, at, time, led_to: at.x } }

// Touches the arm that's nearest, if any is within reach.
pub fn Hand.press(edit self, edit animal: Squid, area: Stage) {
  claim animal.contacts == (old animal).contacts

  // A new pinch has each knot that's there already, unless it's over three weights above it.
  claim if old self == Hand(:pinch, @at, @time) and @spot is some(spot) {
    every pair in 0..pair_count {
      is_taken = animal.contacts[pair] is :clinging(knot) and knot - spot.weight <= 3
      @knots[pair] == if is_taken { some(animal.partings[pair]) } else { none }
    }
  }

  spot = area.spot_near(animal, @at) else return
  @spot = spot
  match @tool {
    :flick => {
      is_rightward = @at.x <= area.point_of(animal, spot).x
      @flick(edit animal, spot, Flick { is_rightward, x: @at.x }, tap_strength)
    }
    :stroke => {
      (from, to) = (max(spot.weight - 4, 0), min(spot.weight + 4, weight_count - 1))
      touches.stroke(edit animal.arms[spot.arm], from, to)
    }
    :pinch => for pair, contact in animal.contacts {
      if contact is :clinging(knot) and spot.weight >= knot - knot_reach {
        @knots[pair] = animal.partings[pair]
      }
    }
    :stiffen => touches.stiffen(edit animal.arms[spot.arm], spot.weight)
  }
}

pub fn Hand.move(edit self, edit animal: Squid, area: Stage, to: Point, time: F64) {
  // No flick, stroke or stiffening is a tug.
  claim animal.contacts == (old animal).contacts

  // A flicking or stroking hand that has paused adds nothing while it wavers by two pixels each
  // way, even from one side of that to the other. It's left as it was, so that holds for the next
  // waver.
  spec is_waver = (to.x - old @at.x).abs() <= 4.0 and (to.y - old @at.y).abs() <= 4.0
  claim if old @tool is :flick | :stroke and time - old @time >= 0.2 and is_waver {
    identical(animal, old animal) and identical(self, old self)
  }

  is_tremble = (to.x - @at.x).abs() < tremble and (to.y - @at.y).abs() < tremble
  match @tool {
    :flick if is_tremble => return
    :stroke if is_tremble and not @carries_on(to, time) => return
    :flick => @sweep(edit animal, area, to, time)
    :stroke | :stiffen => @rub(edit animal, area, to)
    :pinch => if @spot is not none { @trail.push(Trace { x: @at.x }) }
  }

  @descent = to.y - @at.y
  @at = to
  @time = time
}

// A stroke that's under way is followed by the pixel, until it stops or turns back. So the hand
// rests just where the combing ended, and a waver has nothing left to finish.
fn Hand.carries_on(self, to: Point, time: F64) -> Bool {
  time - @time < shortest_rest and (to.y - @at.y) * @descent > 0.0
}

// Call this before each tick, since a pinch goes on while the hand keeps still.
pub fn Hand.keep_hold(edit self, edit animal: Squid, area: Stage) {
  // A hand can only part two arms by pinching one of them.
  claim every pair in 0..pair_count {
    keeps_clinging((old animal).contacts, animal.contacts, pair)
      or (old @tool == :pinch and old @spot is some(spot) and pair <= spot.arm <= pair + 1)
  }

  // A hand that has kept within a tenth of a gap of where it is parts none, wherever the arms are.
  spec is_still = every trace in old @trail {
    10 * (area.place_at(trace.x) - area.place_at(old @at.x)).abs() <= gap
  }

  claim every pair in 0..pair_count {
    if is_still { keeps_clinging((old animal).contacts, animal.contacts, pair) }
  }

  // A pull away from an arm's own side only parts a knot that the hand has had all along.
  claim every pair in 0..pair_count {
    if old @spot is some(spot) and old @knots[pair] != (old animal).partings[pair] {
      pull = area.place_at(old @at.x) - (old animal).places(spot.arm)[spot.weight]
      is_toward_own_side = if spot.arm == pair { pull < 0 } else { pull > 0 }
      is_toward_own_side or keeps_clinging((old animal).contacts, animal.contacts, pair)
    }
  }

  if @tool != :pinch { return }
  spot = @spot else return

  var pinch = Pinch {
    target: area.place_at(@at.x),
    trail: @trail.map(trace => area.place_at(trace.x)),
  }

  for pair in 0..pair_count { pinch.has_knot[pair] = @knots[pair] == animal.partings[pair] }

  @lead(edit animal, area, spot.arm, pinch)
  animal.pinch(spot.arm, spot.weight, pinch)

  for edit trace in @trail { trace.age += 1 }
  @trail.retain(trace => trace.age < trail_ticks)
}

// An arm that's led toward a neighbor may cling to it again at once, however slowly it's led.
fn Hand.lead(edit self, edit animal: Squid, area: Stage, index: ArmIndex, pinch: Pinch) {
  (moved, enough) = (@at.x - @led_to, shortest_lead * area.spacing())
  for (side, is_rightward) in [(index - 1, false), (index, true)] {
    pair = Pair.of(side) else continue
    toward = if is_rightward { moved } else { -moved }
    has_lost_knot = @knots[pair] is not none and not pinch.has_knot[pair]

    // The yank that parts a knot may carry on toward the other arm. That leads nothing, until the
    // hand has stopped or turned back.
    if not has_lost_knot {
      if toward > enough { animal.end_shyness(pair) }
    } else if not pinch.has_moved(is_rightward) or toward < -enough {
      @knots[pair] = none
      @led_to = @at.x
    }
  }

  if moved.abs() > enough { @led_to = @at.x }
}

// Flicks each arm that the hand passes on its way to `to`.
fn Hand.sweep(edit self, edit animal: Squid, area: Stage, to: Point, time: F64) {
  across = to.x - @at.x
  speed = across.abs() / area.spacing() / max(time - @time, 0.004)
  strength = min(softest_sweep + speed / fastest_sweep, 1.0)
  before = @offsets else area.offsets(animal, @at)
  after = area.offsets(animal, to)
  for index in 0..arm_count {
    if @last_flicks[index] is some(last) {
      behind = if last.is_rightward { last.x - to.x } else { to.x - last.x }
      if behind > backswing * area.spacing() { @last_flicks[index] = none }
    }

    is_rightward = after[index] > 0.0
    has_overtaken_hand = if is_rightward { across < 0.0 } else { across > 0.0 }
    if (before[index] > 0.0) == is_rightward or has_overtaken_hand { continue }
    share = before[index] / (before[index] - after[index])
    spot = area.spot_at_height(index, @at.y + (to.y - @at.y) * share) else continue
    @flick(edit animal, spot, Flick { is_rightward, x: to.x }, strength)
  }

  @offsets = area.offsets(animal, to)
}

fn Hand.flick(edit self, edit animal: Squid, spot: Spot, latest: Flick, strength: Strength) {
  if @last_flicks[spot.arm]?.is_rightward == latest.is_rightward { return }
  @last_flicks[spot.arm] = latest
  touches.flick(
    edit animal.arms[spot.arm],
    spot.weight,
    if latest.is_rightward { strength } else { -strength },
  )
}

// Touches every weight on the way to `to`, however far the hand has jumped.
fn Hand.rub(edit self, edit animal: Squid, area: Stage, to: Point) {
  before = @spot
  @spot = area.spot_near(animal, to)
  spot = @spot else return
  from = if before is some(earlier) and earlier.arm == spot.arm {
    earlier.weight
  } else {
    spot.weight
  }

  edit limb = animal.arms[spot.arm]
  if @tool == :stroke {
    touches.stroke(edit limb, from, spot.weight)
  } else {
    for weight in min(from, spot.weight)..=max(from, spot.weight) {
      touches.stiffen(edit limb, weight)
    }
  }
}

// What a pinching hand remembers, by which a tug is told from leading an arm to its neighbor.
import ./arm { Weight }
import ./holds { ArmIndex }
import ./squid { Pinch, Side, Squid, pair_count }
import ./stage { Spot, Stage }

// A hand leads its arm on purpose once it has moved by this share of a gap.
const shortest_lead = 0.1

// A move counts toward a tug for this many ticks, which is a second.
const trail_ticks = 100

// A pinch that's up to this many weights above a knot has the knot, as one below it does.
const knot_reach = 3

// Whether a pinch has a pair's knot, and so can tug it either way.
pub type KnotHold =
  // It never had the knot, or has got over losing it.
  | without
  // It has had the knot since it took hold, when the pair had been parted this many times.
  | has(partings: Int)
  // The pair has parted, and the yank that did it may still be going on.
  | just_lost

// Where the hand was, until it moved on this many ticks ago. This is in pixels, so that a hand
// doesn't seem to move when the stage changes size.
pub data Trace { x: F64, age: Int = 0 }

pub type Pinching {
  // Where it came down, or last led an arm to.
  led_to: F64,
  pub readonly trail: List<Trace> = [],
  pub readonly knots: [KnotHold; pair_count] = [:without; pair_count],
}

pub fn Pinching.new(x: F64) -> Pinching { Pinching { led_to: x } }

pub fn Pinching.take_knots(edit self, animal: Squid, at: Weight) {
  for pair, contact in animal.contacts {
    if contact is :clinging(knot) and at >= knot - knot_reach {
      @knots[pair] = :has(animal.partings[pair])
    }
  }
}

pub fn Pinching.move_on_from(edit self, x: F64) { @trail.push(Trace { x }) }

// Pinches a weight for one tick, with the hand at `x`.
pub fn Pinching.tick(edit self, edit animal: Squid, area: Stage, spot: Spot, x: F64) {
  @notice_lost_knots(animal)
  pinch = @as_pinch(area, x)

  heading = @heading(area, x)
  @lead(edit animal, spot.arm, heading)
  has_ended_yank = @end_yanks(spot.arm, heading, pinch)
  if heading is not none or has_ended_yank { @led_to = x }

  animal.pinch(spot.arm, spot.weight, pinch)
  for edit trace in @trail { trace.age += 1 }
  @trail.retain(trace => trace.age < trail_ticks)
}

// This goes by the count of partings, since a pair may have parted and clung again between ticks.
fn Pinching.notice_lost_knots(edit self, animal: Squid) {
  for pair in 0..pair_count {
    if @knots[pair] is :has(partings) and partings != animal.partings[pair] {
      @knots[pair] = :just_lost
    }
  }
}

// The hand as the squid feels it.
fn Pinching.as_pinch(self, area: Stage, x: F64) -> Pinch {
  var pinch = Pinch { target: area.place_at(x), trail: @trail.map(trace => area.place_at(trace.x)) }
  for pair in 0..pair_count { pinch.has_knot[pair] = @knots[pair] is :has(_) }

  pinch
}

// The side that the hand has gone toward on purpose, if any, since it last led an arm.
fn Pinching.heading(self, area: Stage, x: F64) -> Side? {
  moved = x - @led_to
  enough = shortest_lead * area.spacing()
  if moved > enough { :right } else if moved < -enough { :left } else { none }
}

// An arm that's led toward a neighbor may cling to it again at once, however slowly it's led. But
// the yank that parts a knot may carry on toward the other arm, and that leads nothing.
fn Pinching.lead(self, edit animal: Squid, index: ArmIndex, heading: Side?) {
  pair = heading?.pair_of(index) else return
  if @knots[pair] != :just_lost { animal.end_shyness(pair) }
}

// Forgets a lost knot once the hand has stopped going toward that neighbor, or has turned back.
// Returns whether it forgot any.
fn Pinching.end_yanks(edit self, index: ArmIndex, heading: Side?, pinch: Pinch) -> Bool {
  var has_ended = false
  for side in Side.all {
    pair = side.pair_of(index) else continue
    if @knots[pair] == :just_lost and (not pinch.has_moved(side) or heading == side.opposite()) {
      @knots[pair] = :without
      has_ended = true
    }
  }

  has_ended
}

// The eight arms together, and how neighbors cling.
import ./arm { Arm, Outline, Weight, energy, gap, weight_count }
import ./holds { ArmIndex, arm_count }
import ./springs { Linger }
import ./touches { Strength }

pub const tick_length = 10ms

// Pair n is arm n and the arm to its right.
pub const pair_count = arm_count - 1
pub type Pair = Int where 0 <= it < pair_count

pub type Side = left | right

pub fn Side.opposite(self) -> Side {
  if self == :left { :right } else { :left }
}

// The pair that an arm makes with its neighbor on this side, if it has one there.
pub fn Side.pair_of(self, index: ArmIndex) -> Pair? {
  Pair.of(if self == :left { index - 1 } else { index })
}

// Only the lower part of an arm has suckers.
const first_sucker = 20
pub type Sucker = Weight where it >= first_sucker

// Two arms touch when their middles are this close.
const thickness = gap / 12

// A pinch is a tug once the hand is this far ahead of the weight that it holds, and has itself
// moved this far that way.
const tug_distance = gap * 2 / 5
const tug_movement = gap / 10

// Arms that were tugged apart swing back, and this keeps them from clinging again when they do.
const shy_ticks = 800

// About how long a pinched weight takes to reach the hand, when it's free and when a knot slows it.
const free_pinch_ticks = 7
const slowed_pinch_ticks = 50

// About how long an elbow takes to turn, or to turn back.
const elbow_ticks = 70

// A still hand on a tangle takes this much from its ripples, as water with this `Linger` would.
const tangle_linger = 2000

pub type Contact = apart | clinging(Sucker) | shy(ticks: Int)
pub type Contacts = [Contact; pair_count]

// Other files may touch the arms, but only this one decides which of them cling.
pub type Squid {
  pub arms: [Arm; arm_count] = [Arm {}; arm_count],
  pub readonly contacts: Contacts = [:apart; pair_count],
  // How often each pair has been tugged apart, by which a hand can tell a new knot from an old one.
  pub readonly partings: [Int; pair_count] = [0; pair_count],
  // How far each arm's tip is swung to the right, by a turn of the elbow. That lets two straight
  // arms stay together, and since it bends nothing, it makes no sound.
  leans: [Int; arm_count] = [0; arm_count],
}
  // Nothing but a tug separates two arms, not even time, and `pinch` says when it's one.
  claim every method except [pinch, tug] {
    every pair in 0..pair_count { keeps_clinging(old @contacts, @contacts, pair) }
  }
  // Each parting is counted, and nothing else is.
  claim every method {
    every pair in 0..pair_count {
      has_parted = old @contacts[pair] is :clinging(_) and @contacts[pair] is not :clinging(_)
      @partings[pair] == old @partings[pair] + if has_parted { 1 } else { 0 }
    }
  }

// A squid whose arms hang straight, still and apart.
pub fn Squid.new() -> Squid { Squid {} }

// If the pair was clinging, it still is, and at the same place.
pub spec fn keeps_clinging(before: Contacts, after: Contacts, pair: Pair) -> Bool {
  before[pair] is not :clinging(_) or after[pair] == before[pair]
}

pub spec fn total_energy(squid: Squid) -> Int { squid.arms.sum(energy) }

spec fn place(squid: Squid, index: ArmIndex, at: Weight) -> Int {
  index * gap + squid.arms[index].outline()[at] + squid.leans[index] * (at + 1) / weight_count
}

// Whether two neighbors' weights are within a twelfth of a gap, or have crossed.
spec fn touch(squid: Squid, pair: Pair, at: Weight) -> Bool {
  12 * (place(squid, pair + 1, at) - place(squid, pair, at)) <= gap
}

// Whether they're at one place, apart from rounding, which is far less than a pixel.
spec fn are_together(squid: Squid, pair: Pair, at: Weight) -> Bool {
  (place(squid, pair + 1, at) - place(squid, pair, at)).abs() <= 5
}

spec fn is_alone(contacts: Contacts, index: Int) -> Bool {
  every pair in 0..pair_count {
    contacts[pair] is not :clinging(_) or (pair != index and pair + 1 != index)
  }
}

pub fn Squid.motions(self) -> [Int; arm_count] {
  claim every index in 0..arm_count { result[index] == energy(@arms[index]) }

  var motions = [0; arm_count]
  for index, limb in @arms { motions[index] = limb.motion() }

  motions
}

// How far each of an arm's weights is to the right of the first arm's elbow.
pub fn Squid.places(self, index: ArmIndex) -> Outline {
  claim every weight in 0..weight_count { result[weight] == place(self, index, weight) }

  var places = @arms[index].outline()
  for weight in 0..weight_count {
    places[weight] += index * gap + @leans[index] * (weight + 1) / weight_count
  }

  places
}

pub fn Squid.is_clinging(self, pair: Pair) -> Bool { @contacts[pair] is :clinging(_) }

// Lets time pass with nobody touching the squid.
pub fn Squid.tick(edit self, linger: Linger) {
  // Ripples die down, even when they're traded.
  claim total_energy(self) * (linger + 1) <= total_energy(old self) * linger

  // An arm that clings to none dies down by itself, and so never starts to move.
  claim every index in 0..arm_count {
    not is_alone(old @contacts, index)
      or energy(@arms[index]) * (linger + 1) <= energy(old @arms[index]) * linger
  }

  // However they were knocked about, clinging arms are together again after one tick.
  claim every pair in 0..pair_count {
    if old @contacts[pair] is :clinging(at) { are_together(self, pair, at) }
  }

  // Two arms start to cling only where they touch, and always do unless they're shy.
  claim every pair in 0..pair_count {
    if not old @is_clinging(pair) and @contacts[pair] is :clinging(at) { touch(self, pair, at) }
  }

  claim every pair in 0..pair_count {
    if old @contacts[pair] is :apart {
      @is_clinging(pair) == (any at in first_sucker..weight_count { touch(self, pair, at) })
    }
  }

  claim every pair in 0..pair_count { old @contacts[pair] is not :shy(_) or not @is_clinging(pair) }

  tick_each(edit @arms, linger)
  trade_ripples(edit @arms, @contacts)
  for edit lean in @leans { lean = springs.fade(lean, elbow_ticks) }
  @close_gaps()
  for pair in 0..pair_count { @contacts[pair] = @next_contact(pair) }
}

pub fn Squid.leave_alone(edit self, ticks: Size, linger: Linger) {
  // So half of the motion is gone within `linger` ticks.
  claim total_energy(self) * (linger + ticks) <= total_energy(old self) * linger

  // No ripple is left for ever. This bound is far too cautious, but it's finite.
  claim if ticks >= total_energy(old self) { total_energy(self) == 0 }

  for done in 0..ticks {
    invariant total_energy(self) * (linger + done) <= total_energy(old self) * linger
    invariant total_energy(self) <= max(0, total_energy(old self) - done)

    @tick(linger)
  }
}

fn tick_each(edit arms: [Arm; arm_count], linger: Linger) {
  claim arms.sum(energy) * (linger + 1) <= (old arms).sum(energy) * linger
  claim every index in 0..arm_count {
    energy(arms[index]) * (linger + 1) <= energy((old arms)[index]) * linger
  }

  for index in 0..arm_count {
    invariant arms[..index].sum(energy) * (linger + 1) <= (old arms)[..index].sum(energy) * linger

    arms[index].tick(linger)
  }
}

// Two weights that are stuck together swap their speeds at each tick, and so move as one.
fn trade_ripples(edit arms: [Arm; arm_count], contacts: Contacts) {
  claim arms.sum(energy) == (old arms).sum(energy)
  claim every index in 0..arm_count {
    not is_alone(contacts, index) or arms[index] == (old arms)[index]
  }

  for pair in 0..pair_count {
    :clinging(at) = contacts[pair] else continue
    (left, right) = (arms[pair].speeds[at], arms[pair + 1].speeds[at])
    arms[pair].speeds[at] = right
    arms[pair + 1].speeds[at] = left
  }
}

// Turns the elbows as far as they must go to bring clinging arms together.
fn Squid.close_gaps(edit self) {
  claim @arms == old @arms and @contacts == old @contacts
  claim every pair in 0..pair_count {
    if @contacts[pair] is :clinging(at) { are_together(self, pair, at) }
  }

  // The arms from `first` to `pair` are already joined, so they turn as one.
  var first = 0
  for pair in 0..pair_count {
    invariant 0 <= first <= pair
    invariant first == 0 or @contacts[first - 1] is not :clinging(_)
    invariant every done in 0..pair {
      if @contacts[done] is :clinging(at) {
        exact_distance(self, done, at).abs() <= 3 * weight_count
      }
    }

    :clinging(at) = @contacts[pair] else {
      first = pair + 1
      continue
    }

    distance = @places(pair + 1)[at] - @places(pair)[at]
    turn = distance * weight_count / (at + 1)
    share = turn / (pair - first + 2)
    for index in first..=pair { @leans[index] += share }
    @leans[pair + 1] -= turn - share
  }
}

// The distance from an arm's weight to its right neighbor's, times the number of weights, which
// saves rounding it.
spec fn exact_distance(squid: Squid, pair: Pair, at: Weight) -> Int {
  hanging = gap + squid.arms[pair + 1].outline()[at] - squid.arms[pair].outline()[at]
  hanging * weight_count + (squid.leans[pair + 1] - squid.leans[pair]) * (at + 1)
}

fn Squid.next_contact(self, pair: Pair) -> Contact {
  match @contacts[pair] {
    :clinging(at) => :clinging(at)
    :shy(ticks) if ticks > 0 => :shy(ticks - 1)
    :shy(_) => if @touching_at(pair) is none { :apart } else { :shy(0) }
    :apart => if @touching_at(pair) is some(at) { :clinging(at) } else { :apart }
  }
}

// The highest sucker at which two neighbors meet or cross.
fn Squid.touching_at(self, pair: Pair) -> Sucker? {
  claim if result is some(at) { touch(self, pair, at) }
  claim if result is none {
    every at in first_sucker..weight_count { not touch(self, pair, at) }
  }

  (left, right) = (@places(pair), @places(pair + 1))
  for at in first_sucker..weight_count {
    if right[at] - left[at] <= thickness { return at }
  }

  none
}

// A pinching hand, measured as `places` are.
pub data Pinch {
  target: Int,
  // Where else it has been in the last second.
  trail: List<Int> = [],
  // For each pair, whether the hand took hold at or below its knot, or just above.
  has_knot: [Bool; pair_count] = [false; pair_count],
}

pub fn Pinch.has_moved(self, toward: Side) -> Bool {
  way = if toward == :right { 1 } else { -1 }
  @trail.any(earlier => way * (@target - earlier) > tug_movement)
}

fn Pinch.is_still(self) -> Bool { not @has_moved(:left) and not @has_moved(:right) }

// `pull` is how far the hand is to the right of the weight that it holds.
fn Pinch.is_tug(self, pull: Int) -> Bool { pull.abs() > tug_distance and @has_moved(side_of(pull)) }

fn side_of(pull: Int) -> Side {
  if pull > 0 { :right } else { :left }
}

// Whether the hand is over two fifths of a gap to one side of a weight, and has come over a tenth
// of a gap that way. `way` is 1 for the right, and -1 for the left.
spec fn yanks(hand: Pinch, weight_place: Int, way: Int) -> Bool {
  5 * way * (hand.target - weight_place) > 2 * gap
    and (any earlier in hand.trail { 10 * way * (hand.target - earlier) > gap })
}

// Draws a pinched weight one tick's way toward the hand. A knot that can be tugged that way
// resists, until the pull becomes a tug.
pub fn Squid.pinch(edit self, index: ArmIndex, at: Weight, hand: Pinch) {
  // A tug yanks one of the pair toward its own side, or either way if the hand has their knot. It
  // always parts them, and no other pinch does.
  claim every pair in 0..pair_count {
    held = place(old self, index, at)
    own_side = if index == pair { -1 } else { 1 }
    is_tug = pair <= index <= pair + 1
      and (yanks(hand, held, own_side) or (hand.has_knot[pair] and yanks(hand, held, -own_side)))
    if is_tug { not @is_clinging(pair) } else { keeps_clinging(old @contacts, @contacts, pair) }
  }

  // A pinch never makes arms cling. They have to meet first.
  claim every pair in 0..pair_count { old @is_clinging(pair) or not @is_clinging(pair) }

  // However wild the pinch is, it does nothing to a pair that this arm isn't one of.
  claim every pair in 0..pair_count {
    index == pair or index == pair + 1 or @contacts[pair] == old @contacts[pair]
  }

  pull = hand.target - @places(index)[at]
  toward = side_of(pull)
  (behind, ahead) = (toward.opposite().pair_of(index), toward.pair_of(index))

  // A pull strains the knot that the arm is drawn away from, and the one ahead if the hand has it.
  held_ahead = if ahead is some(pair) and hand.has_knot[pair] { ahead } else { none }
  if hand.is_tug(pull) {
    if behind is some(pair) { @tug(pair) }
    if held_ahead is some(pair) { @tug(pair) }
  }

  is_resisted = @knot_of(behind) is not none or @knot_of(held_ahead) is not none
  is_slowed = is_resisted or would_chase(@knot_of(ahead), at, pull, hand)
  step = pinch_step(@arms[index], at, pull, is_slowed)
  if hand.is_still() { @calm_tangle(index) }
  touches.pinch(edit @arms[index], at, step)
  @turn_elbow(index, at)
}

// Where a pair clings, if there's such a pair and it does.
fn Squid.knot_of(self, pair: Pair?) -> Sucker? {
  if @contacts[try pair] is :clinging(knot) { knot } else { none }
}

// Whether a quick pinch would only chase the wobble of a knot nearby, and so drive it like a swing.
fn would_chase(knot: Sucker?, at: Weight, pull: Int, hand: Pinch) -> Bool {
  is_nearby = knot is some(weight) and (weight - at).abs() < touches.pinch_spread
  is_nearby and (hand.is_still() or pull.abs() < thickness)
}

// How far a pinched weight goes in one tick.
fn pinch_step(limb: Arm, at: Weight, pull: Int, is_slowed: Bool) -> Int {
  // A hand that chased the wobble of its own arm would drive it like a swing too.
  steady_pull = (pull + limb.wobble(at)).clamp(-gap, gap)
  steady_pull / if is_slowed { slowed_pinch_ticks } else { free_pinch_ticks }
}

// The elbow gives way to a pinch until it does half of the reaching. Otherwise the arm would swing
// so far when it's let go that it caught the arm on its other side. A pinch near the elbow gets
// less help, or the tip would be flung across the stage.
fn Squid.turn_elbow(edit self, index: ArmIndex, at: Weight) {
  lever = max(at + 1, weight_count / 2)
  @leans[index] += @arms[index].outline()[at] * weight_count / lever / elbow_ticks
}

// A tangle is a row of arms that cling at different heights. Each knot rocks the others, and a hand
// that holds one of the arms in place feeds that a little, however slowly it follows.
fn Squid.calm_tangle(edit self, index: ArmIndex) {
  claim @contacts == old @contacts

  var first: Int = index, last: Int = index
  while first > 0 and @is_clinging(first - 1) { first -= 1 }
  while last < pair_count and @is_clinging(last) { last += 1 }
  if @contacts[first..last].all(contact => contact == @contacts[first]) { return }
  for edit limb in @arms[first..=last] { limb.fade(tangle_linger) }
}

// Lets two arms that were tugged apart cling when they next meet.
pub fn Squid.end_shyness(edit self, pair: Pair) {
  claim every other in 0..pair_count {
    is_ended = other == pair and old @contacts[pair] is :shy(_)
    @contacts[other] == if is_ended { :shy(0) } else { old @contacts[other] }
  }

  if @contacts[pair] is :shy(_) { @contacts[pair] = :shy(0) }
}

// Separates two clinging arms. Each gets a ripple as the suckers let go.
pub fn Squid.tug(edit self, pair: Pair) {
  claim not @is_clinging(pair)
  claim every other in 0..pair_count { other == pair or @contacts[other] == old @contacts[other] }

  :clinging(at) = @contacts[pair] else return
  @contacts[pair] = :shy(shy_ticks)
  @partings[pair] += 1
  touches.flick(edit @arms[pair], at, -0.4)
  touches.flick(edit @arms[pair + 1], at, 0.4)
}

// Swings two neighbors together, so that they cling three quarters of the way down.
pub fn Squid.join(edit self, pair: Pair) {
  claim @contacts[pair] is :clinging(at) and are_together(self, pair, at)
  claim every other in 0..pair_count { other == pair or @contacts[other] == old @contacts[other] }

  // Joining two arms doesn't ripple them.
  claim @arms == old @arms

  if not @is_clinging(pair) { @contacts[pair] = :clinging(weight_count * 3 / 4) }
  @close_gaps()
}

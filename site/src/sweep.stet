// What a flicking hand does, and what it has to remember to flick each arm once.
import ./holds { arm_count }
import ./squid { Squid }
import ./stage { Point, Spot, Stage }
import ./touches { Strength }

pub const tap_strength = 0.8
const softest_sweep = 0.45

// A sweep is as hard as it can be at this many arms a second.
const fastest_sweep = 16.0

// A hand has to draw back by this share of a gap before it can flick an arm the same way again.
const backswing = 0.25

// Which way a hand flicked an arm, and where the hand was.
data Flick { is_rightward: Bool, x: F64 }

pub type Sweep {
  // A flick pushes an arm ahead of the hand, which mustn't flick it again as it catches up.
  last_flicks: [Flick?; arm_count] = [none; arm_count],
  // How far it was to the right of each arm at its last move, since an arm may swing to meet it.
  offsets: [F64; arm_count]? = none,
}

pub fn Sweep.new() -> Sweep { Sweep {} }

// Flicks a weight away from a hand that comes down at `x`.
pub fn Sweep.tap(edit self, edit animal: Squid, area: Stage, spot: Spot, x: F64) {
  is_rightward = x <= area.point_of(animal, spot).x
  @flick(edit animal, spot, Flick { is_rightward, x }, tap_strength)
}

// Flicks each arm that the hand passes, in a move that takes this many seconds.
pub fn Sweep.cross(
  edit self,
  edit animal: Squid,
  area: Stage,
  from: Point,
  to: Point,
  seconds: F64,
) {
  across = to.x - from.x
  speed = across.abs() / area.spacing() / max(seconds, 0.004)
  strength = min(softest_sweep + speed / fastest_sweep, 1.0)
  before = @offsets else area.offsets(animal, from)
  after = area.offsets(animal, to)
  for index in 0..arm_count {
    if @last_flicks[index] is some(last) {
      behind = if last.is_rightward { last.x - to.x } else { to.x - last.x }
      if behind > backswing * area.spacing() { @last_flicks[index] = none }
    }

    is_rightward = after[index] > 0.0
    has_overtaken_hand = if is_rightward { across < 0.0 } else { across > 0.0 }
    if (before[index] > 0.0) == is_rightward or has_overtaken_hand { continue }
    share = before[index] / (before[index] - after[index])
    spot = area.spot_at_height(index, from.y + (to.y - from.y) * share) else continue
    @flick(edit animal, spot, Flick { is_rightward, x: to.x }, strength)
  }

  @offsets = area.offsets(animal, to)
}

fn Sweep.flick(edit self, edit animal: Squid, spot: Spot, latest: Flick, strength: Strength) {
  if @last_flicks[spot.arm]?.is_rightward == latest.is_rightward { return }
  @last_flicks[spot.arm] = latest
  touches.flick(
    edit animal.arms[spot.arm],
    spot.weight,
    if latest.is_rightward { strength } else { -strength },
  )
}

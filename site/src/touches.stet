// What a hand can do to an arm. These are the only things that add motion to one.
import math { pi, tau }
import ./arm { Arm, Weight, energy, gap, weight_count }
import ./springs { slack, stiffest }

// However often an arm is touched, it holds no more motion than this, which is that of several
// hard flicks.
pub const most_motion = gap * gap

// How hard a flick is. It's negative for one to the left.
pub type Strength = F64 where -1.0 <= it <= 1.0

// Knocks a few weights sideways. Those around them recoil, so the arm ripples more than it swings.
pub fn flick(edit limb: Arm, at: Weight, strength: Strength) {
  claim energy(limb) <= most_motion

  for weight in 0..weight_count {
    distance = weight - at
    kick = bell(distance, 3) - 0.15 * bell(distance, 12)
    limb.speeds[weight] += in_units(0.25 * strength * kick)
    shift(edit limb, weight, in_units(0.3 * strength * bell(distance, 6)))
  }

  restrain(edit limb)
}

// Combs fine ripples into the weights that a finger has passed over. They're finer toward the tip,
// so a stroke there is brighter.
pub fn stroke(edit limb: Arm, from: Weight, to: Weight) {
  claim energy(limb) <= most_motion

  for weight in min(from, to)..max(from, to) {
    depth = F64(weight) / F64(weight_count)
    turns = 4.0 * depth + 3.0 * depth * depth
    shift(edit limb, weight, in_units(0.11 * (tau * turns).sin()))
  }

  restrain(edit limb)
}

// The weights this near a pinch come part of the way, which leaves a corner and not a spike.
pub const pinch_spread = 10

// Holds one weight, and draws it sideways by `amount`, or as far as it will go.
pub fn pinch(edit limb: Arm, at: Weight, amount: Int) {
  claim energy(limb) <= most_motion

  // At the end of its reach, a hand that held the wobble in too would drive the arm like a swing.
  offset = limb.outline()[at] - limb.wobble(at)
  reach = max(offset.abs(), min((at + 1) * gap / 9, gap))
  moved = (offset + amount).clamp(-reach, reach) - offset

  for weight in 0..weight_count {
    side = if weight <= at { min(pinch_spread, at + 1) } else { pinch_spread }
    shift(edit limb, weight, moved * max(0, side - (weight - at).abs()) / side)
  }

  limb.speeds[at] = 0
  restrain(edit limb)
}

// Tightens the springs around a weight. The outline stays as it is, and then shivers faster.
pub fn stiffen(edit limb: Arm, at: Weight) {
  claim energy(limb) <= most_motion

  for spring in 0..weight_count {
    share = min(1.0, 1.5 * bell(spring - at, 11))
    wanted = (F64(slack) + share * F64(stiffest - slack)).to_int_clamped(slack, stiffest)
    if wanted <= limb.stiffness[spring] { continue }
    limb.strains[spring] = limb.strains[spring] * wanted / limb.stiffness[spring]
    limb.stiffness[spring] = wanted
  }

  restrain(edit limb)
}

// Moves one weight, and leaves the others where they are.
fn shift(edit limb: Arm, weight: Weight, amount: Int) {
  limb.strains[weight] += amount * limb.stiffness[weight] / slack
  below = weight + 1
  if below < weight_count {
    limb.strains[below] -= amount * limb.stiffness[below] / slack
  }
}

fn restrain(edit limb: Arm) {
  claim energy(limb) <= most_motion

  while limb.motion() > most_motion { limb.fade(50) }
}

// A smooth hump, which is 1 in the middle and falls to 0 at `radius`.
fn bell(distance: Int, radius: Int) -> F64 {
  if distance.abs() >= radius { return 0.0 }
  0.5 + 0.5 * (pi * F64(distance) / F64(radius)).cos()
}

pub fn in_units(gaps: F64) -> Int { (gaps * F64(gap)).to_int_clamped() }

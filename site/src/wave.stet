// Reads an arm's outline as one cycle of a sound wave.
//
// The reading goes down the arm, and comes back up with left and right exchanged. If it only went
// down, a ripple that ran toward it or away from it would bend the pitch, as a passing siren's is
// bent. Going both ways cancels that.
import ./arm { Outline, gap, weight_count }

// The level at each weight.
pub type Wave = [F64; weight_count]

pub const silence: Wave = [0.0; weight_count]

// A cycle passes the elbow and the tip once, and every other weight twice.
pub const steps_in_cycle = 2 * weight_count

// A bend of this size plays at half of full volume. Larger ones get louder only slowly, so a ripple
// is still heard when it has become hard to see.
const half_volume = gap / 8

// Whether every weight lies on the line from the elbow to the tip, however that line leans.
pub spec fn is_straight(outline: Outline) -> Bool {
  every weight in 0..weight_count {
    outline[weight] * weight_count == outline[weight_count - 1] * (weight + 1)
  }
}

pub fn of(outline: Outline) -> Wave {
  claim (every level in result { level == 0.0 }) == is_straight(outline)

  bends = bends_of(outline)
  peak = bends.map(bend => bend.abs()).max() else 0
  var levels = silence
  for weight, bend in bends { levels[weight] = level_of(bend, peak) }

  levels
}

fn level_of(bend: Int, peak: Int) -> F64 {
  require peak >= 0
  claim (result == 0.0) == (bend == 0)

  F64(bend) / F64(peak + half_volume * weight_count)
}

// How far each weight is from the line between the elbow and the tip, times the number of weights.
// That's nothing at either end, so the reading turns round without a click.
fn bends_of(outline: Outline) -> [Int; weight_count] {
  claim (every bend in result { bend == 0 }) == is_straight(outline)

  tip = outline[weight_count - 1]
  var bends = [0; weight_count]
  for weight, offset in outline { bends[weight] = offset * weight_count - tip * (weight + 1) }

  bends
}

// The level that's read some steps after leaving the elbow.
pub fn level_at(wave: Wave, steps: Int) -> F64 {
  step = steps.floor_mod(steps_in_cycle)
  if step == 0 { return 0.0 }
  if step <= weight_count { wave[step - 1] } else { -wave[steps_in_cycle - step - 1] }
}

// From 0 for silence to nearly 1.
pub fn loudness(wave: Wave) -> F64 { wave.map(level => level.abs()).max() else 0.0 }

// Keeps every sample within full scale, which is 1, by rounding off the peaks that come near it.

// Samples up to this are left as they are. With the sliders where they start, hardly any pass it.
const knee = 0.9

// The curve is for samples from `-reach` to `reach`. Any beyond it get the level at its end.
pub const reach = 2.0

const steps_each_way = 1024

// What a sample becomes, at even steps. The browser draws straight lines between these levels.
pub fn curve() -> List<F64> {
  claim every level in result { -1.0 < level < 1.0 }

  // Silence stays silent.
  claim result.size == 2 * steps_each_way + 1 and result[steps_each_way] == 0.0

  List.filled_by(2 * steps_each_way + 1, step => {
    rounded_off(reach * F64(step - steps_each_way) / F64(steps_each_way))
  })
}

fn rounded_off(sample: F64) -> F64 {
  claim if sample.abs() <= 0.9 { result == sample }
  claim if sample.abs() <= reach { -1.0 < result < 1.0 }

  if sample.abs() <= knee { return sample }
  (excess, room) = (sample.abs() - knee, 1.0 - knee)
  level = 1.0 - room * room / (room + excess)
  if sample < 0.0 { -level } else { level }
}

test "the curve is the same either way, and always rises, but never more steeply than the sound" {
  (levels, stride) = (curve(), reach / F64(steps_each_way))
  for step in 1..levels.size {
    expect levels[step] == -levels[levels.size - 1 - step]
    expect 0.0 < levels[step] - levels[step - 1] <= stride
  }
}

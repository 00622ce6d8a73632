// A voice's pitch, which goes from one value to the next along a straight line.

// A voice's place in its cycle is a count of these parts.
pub const cycle = 1 << 30

// How far a voice moves through its cycle at each sample, which is its pitch.
pub type Stride = Int where 0 <= it <= cycle

pub type Samples = Int where 0 <= it <= cycle
pub type Length = Samples where it > 0

// It takes `length` samples in all, of which some are left. A steady pitch has none left.
pub type Glide { from: Stride, pub readonly to: Stride, length: Length, pub readonly left: Samples }
  claim @left <= @length

pub fn Glide.steady(stride: Stride) -> Glide {
  claim result.to == stride and result.left == 0

  Glide { from: stride, to: stride, length: 1, left: 0 }
}

// The pitch that it has reached.
pub fn Glide.stride(self) -> Stride {
  claim if @left == 0 { result == @to }
  claim result == stride_after(self, 0)

  if @left == 0 { @to } else { @to + (@from - @to) * @left / @length }
}

pub fn Glide.head_for(edit self, target: Stride, length: Length) {
  claim @to == target

  // The pitch doesn't jump.
  claim @stride() == old @stride()

  // Being sent the same pitch again doesn't put off the end.
  claim if target == old @to { self == old self } else { @left == length }

  if target != @to {
    self = Glide { from: @stride(), to: target, length, left: length }
  }
}

// Moves on by one sample.
pub fn Glide.advance(edit self) {
  claim is_later(old self, self, 1)

  // It never turns back or overshoots.
  claim old @stride() <= @stride() <= @to or old @stride() >= @stride() >= @to

  @left = max(@left - 1, 0)
}

// Whether `after` is the same glide, that many samples later.
pub spec fn is_later(before: Glide, after: Glide, samples: Int) -> Bool {
  after.from == before.from
    and after.to == before.to
    and after.length == before.length
    and after.left == max(before.left - samples, 0)
}

spec fn stride_after(glide: Glide, samples: Int) -> Int {
  if samples >= glide.left { return glide.to }
  glide.to + (glide.from - glide.to) * (glide.left - samples) / glide.length
}

// How far a voice reads in its next samples.
pub spec fn travel(glide: Glide, samples: Int) -> Int {
  claim if glide.left == 0 and samples >= 0 { result == samples * glide.to }

  if samples <= 0 {
    0
  } else {
    travel(glide, samples - 1) + stride_after(glide, samples - 1)
  }
}

test "a glide takes even steps, and a change sets off from where it has got to" {
  var glide = Glide.steady(100), strides = List<Int>()
  for target in [100, 140, 140, 60, 60, 60, 60, 60, 60] {
    glide.head_for(target, 4)
    strides.push(glide.stride())
    glide.advance()
  }

  expect strides == [100, 100, 110, 120, 105, 90, 75, 60, 60]
}

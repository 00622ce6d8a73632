// The three things that can happen to an arm that nobody touches. Each works on one or two numbers,
// which are a weight's speed or a spring's strain, and whose squares are their energies. None of
// them can add energy, and one always takes some away, which is why every ripple dies down.
//
// The numbers are whole, and every division rounds toward zero. So rounding only ever loses energy,
// and a ripple ends in exact stillness.

pub const slack = 1000
pub const stiffest = 3500

// How fast a ripple crosses a spring, in thousandths of its speed in a slack one.
pub type Stiffness = Int where slack <= it <= stiffest

// About how many ticks a ripple takes to shrink to a third of its size.
pub type Linger = Int where 400 <= it <= 4000

// With this, a ripple takes between two and three seconds to run down a slack arm.
pub const inertia = 11_000

// The thickness of the water, which smooths the finest ripples first.
const smoothing = 700

pub spec fn square(x: Int) -> Int { x * x }

// A spring pulls on a weight for one tick, and the weight's movement eases the spring. That turns
// the two numbers through a small angle. Its sine and cosine are a Pythagorean triple's, so they
// are exact.
pub fn pull(speed: Int, strain: Int, stiffness: Stiffness) -> (Int, Int) {
  claim square(result.0) + square(result.1) <= square(speed) + square(strain)

  cosine = inertia * inertia - stiffness * stiffness
  sine = 2 * inertia * stiffness
  radius = inertia * inertia + stiffness * stiffness
  turn(speed, strain, cosine, sine, radius)
}

fn turn(x: Int, y: Int, cosine: Int, sine: Int, radius: Int) -> (Int, Int) {
  proved require radius > 0 and square(cosine) + square(sine) == square(radius)
  claim square(result.0) + square(result.1) <= square(x) + square(y)

  (long_x, long_y) = (cosine * x + sine * y, cosine * y - sine * x)
  prove square(long_x) + square(long_y) == (square(x) + square(y)) * square(radius)
  (divide(long_x, radius), divide(long_y, radius))
}

// The water drags two neighboring weights a little toward one speed.
pub fn drag(a: Int, b: Int) -> (Int, Int) {
  claim square(result.0) + square(result.1) <= square(a) + square(b)

  (divide(a * (smoothing - 1) + b, smoothing), divide(b * (smoothing - 1) + a, smoothing))
}

// Takes away one part in `parts + 1`.
pub fn fade(x: Int, parts: Int) -> Int {
  require parts > 0
  claim square(result) * (parts + 1) <= square(x) * parts

  divide(x * parts, parts + 1)
}

pub fn divide(x: Int, divisor: Int) -> Int {
  require divisor > 0
  claim square(result) * square(divisor) <= square(x)

  x / divisor
}

expect pull(0, 1_000_000, slack) == (180_327, 983_606)
expect drag(700, 0) == (699, 1)
expect fade(1, 4000) == 0 and fade(-1001, 1000) == -1000

// One arm, which is a chain of weights and springs that hangs from an elbow and moves sideways.
import ./springs { Linger, Stiffness, inertia, slack, square }

pub const weight_count = 48

// Distances are whole numbers, and this many of them lie between two arms that hang at rest.
pub const gap = 4_000_000

// The weights are numbered down from the elbow, and each has the number of the spring above it.
pub type Weight = Int where 0 <= it < weight_count

// How far to the right of its elbow each weight is.
pub type Outline = [Int; weight_count]

pub data Arm {
  speeds: [Int; weight_count] = [0; weight_count],
  // How far each spring is stretched to the right, times its stiffness.
  strains: [Int; weight_count] = [0; weight_count],
  stiffness: [Stiffness; weight_count] = [slack; weight_count],
}

pub spec fn energy(arm: Arm) -> Int { arm.speeds.sum(square) + arm.strains.sum(square) }

// An arm's motion counts its springs as well as its weights, so it doesn't drop to nothing at the
// moment when a swing turns round.
pub fn Arm.motion(self) -> Int {
  claim result == energy(self)

  @speeds.sum(speed => speed * speed) + @strains.sum(strain => strain * strain)
}

pub fn Arm.outline(self) -> Outline {
  claim if energy(self) == 0 {
    every offset in result { offset == 0 }
  }

  var outline = [0; weight_count], offset = 0
  for weight in 0..weight_count {
    offset += @strains[weight] * slack / @stiffness[weight]
    outline[weight] = offset
  }

  outline
}

// A weight's two springs take turns to pull on it, so a moving weight leaves one of them half a
// tick behind. This is how far that shifts the outline further down, where nothing has moved.
pub fn Arm.wobble(self, at: Weight) -> Int { -@speeds[..at].sum() * slack / inertia }

// Lets one tick pass.
pub fn Arm.tick(edit self, linger: Linger) {
  claim energy(self) * (linger + 1) <= energy(old self) * linger

  @pull_from_above()
  @pull_from_below()
  @drag()
  @slacken()
  @fade(linger)
}

// Shrinks all of the arm's ripples by one part in `parts + 1`.
pub fn Arm.fade(edit self, parts: Int) {
  require parts > 0
  claim energy(self) * (parts + 1) <= energy(old self) * parts

  @speeds = faded(@speeds, parts)
  @strains = faded(@strains, parts)
}

fn Arm.pull_from_above(edit self) {
  claim energy(self) <= energy(old self)

  for weight in 0..weight_count {
    (speed, strain) = springs.pull(@speeds[weight], -@strains[weight], @stiffness[weight])
    @speeds[weight] = speed
    @strains[weight] = -strain
  }
}

fn Arm.pull_from_below(edit self) {
  claim energy(self) <= energy(old self)

  for below in 1..weight_count {
    (speed, strain) = springs.pull(@speeds[below - 1], @strains[below], @stiffness[below])
    @speeds[below - 1] = speed
    @strains[below] = strain
  }
}

fn Arm.drag(edit self) {
  claim energy(self) <= energy(old self)

  for below in 1..weight_count {
    (upper, lower) = springs.drag(@speeds[below - 1], @speeds[below])
    @speeds[below - 1] = upper
    @speeds[below] = lower
  }
}

// A stiffened spring softens again. Its strain falls in step, so that the outline doesn't swell.
fn Arm.slacken(edit self) {
  claim energy(self) <= energy(old self)

  for spring in 0..weight_count {
    if @stiffness[spring] == slack { continue }
    @stiffness[spring] -= 1
    @strains[spring] = springs.fade(@strains[spring], @stiffness[spring])
  }
}

fn faded(values: [Int; weight_count], parts: Int) -> [Int; weight_count] {
  require parts > 0
  claim result.sum(square) * (parts + 1) <= values.sum(square) * parts

  var left = values
  for i in 0..weight_count {
    invariant left[..i].sum(square) * (parts + 1) <= values[..i].sum(square) * parts

    left[i] = springs.fade(values[i], parts)
  }

  left
}

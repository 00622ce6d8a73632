// A lanternfish, which swims across the stage and brushes each arm on its way.
import ./hand { Hand }
import ./squid { Squid, tick_length }
import ./stage { Point, Stage }

const crossing_seconds = 11.0

pub type Fish {
  pub readonly is_rightward: Bool,
  // A share of the stage's height.
  depth: F64,
  pub readonly age: F64 = 0.0,
  // To an arm, a fish is just a slow sweep.
  nose: Hand? = none,
}

pub fn Fish.new(is_rightward: Bool, depth: F64) -> Fish { Fish { is_rightward, depth } }

// From 0 as it comes in to 1 as it leaves.
pub fn Fish.progress(self) -> F64 { @age / crossing_seconds }

pub fn Fish.point(self, area: Stage) -> Point {
  across = if @is_rightward { @progress() } else { 1.0 - @progress() }
  Point { x: across * area.width, y: (@depth + 0.04 * (@age * 0.7).sin()) * area.height }
}

pub fn Fish.tick(edit self, edit animal: Squid, area: Stage) {
  // A fish never parts two arms.
  claim animal.contacts == (old animal).contacts

  @age += F64(tick_length.ms()) / 1000.0
  (point, age) = (@point(area), @age)
  if edit @nose is some(nose) {
    nose.move(edit animal, area, point, age)
  } else {
    @nose = Hand(:flick, point, age)
  }
}

test "a fish brushes the arms one at a time, from the side where it came in" {
  is_rightward = each(true, false)
  var animal = Squid(), swimmer = Fish(is_rightward, 0.6)
  for (ticks, brushed) in [(100, 0), (450, 4), (550, 8)] {
    for _ in 0..ticks {
      swimmer.tick(edit animal, Stage { width: 950.0, height: 800.0 })
    }

    motions = if is_rightward {
      animal.motions()[..].map(it => it)
    } else {
      animal.motions().reversed()
    }

    for order, motion in motions { expect (motion > 0) == (order < brushed) }
  }
}

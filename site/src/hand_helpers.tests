// What the tests of a hand's gestures share. They work on a squid directly, with no page.
import ./arm { Weight }
import ./hand { Hand, Tool }
import ./squid { Squid }
import ./stage { Point, Stage }

// The arms hang at x = 125, 225 and so on. Arm 3 runs from y = 258.6 to 708, at 9.36 a spring.
pub const area = Stage { width: 950.0, height: 800.0 }

// Every arm hangs past these heights.
pub type Height = Int where 280 <= it <= 700

pub type Percent = Int where 0 <= it <= 100
pub type Ticks = Int where 1 <= it <= 1200
pub type YankTicks = Int where 1 <= it <= 20
pub type LowerWeight = Weight where it >= 20

pub fn point_in(stage: Stage, across: Percent, down: Percent) -> Point {
  Point { x: stage.width * F64(across) / 100.0, y: stage.height * F64(down) / 100.0 }
}

// Presses at the first point, and takes `seconds` to reach each of the others.
pub fn gesture(tool: Tool, path: [(F64, F64)], seconds: F64 = 0.1) -> Squid {
  var animal = Squid()
  var hand = Hand(tool, Point { x: path[0].0, y: path[0].1 }, 0.0)
  hand.press(edit animal, area)
  for i in 1..path.size {
    hand.move(edit animal, area, Point { x: path[i].0, y: path[i].1 }, F64(i) * seconds)
  }

  animal
}

pub fn moving_arms(animal: Squid) -> List<Int> {
  [0, 1, 2, 3, 4, 5, 6, 7].filter(index => animal.motions()[index] > 0)
}

// Arms 4 and 5 of the page, which are 3 and 4 here, knotted at weight 36 and x = 475.
pub fn knotted() -> Squid {
  var animal = Squid()
  animal.join(3)
  animal
}

// Moves a pinching hand steadily to `x`, as time passes.
pub fn draw_to(edit animal: Squid, edit hand: Hand, x: F64, ticks: Int) {
  from = copy hand.at
  for tick in 1..=ticks {
    to = Point { x: from.x + (x - from.x) * F64(tick) / F64(ticks), y: from.y }
    hand.move(edit animal, area, to, 0.0)
    hand.keep_hold(edit animal, area)
    animal.tick(2400)
  }
}

// Moves a pinching hand by some gaps, and keeps it there for two seconds.
pub fn move_by(edit animal: Squid, edit hand: Hand, gaps: F64, ticks: Int) {
  x = hand.at.x + gaps * area.spacing()
  draw_to(edit animal, edit hand, x, ticks)
  draw_to(edit animal, edit hand, x, 200)
}

// Where the squid is on the canvas. Everything here is in CSS pixels.
import ./arm { Weight, gap, weight_count }
import ./holds { ArmIndex, arm_count }
import ./squid { Squid }

pub data Point { x: F64, y: F64 }

pub data Stage { width: F64, height: F64 }

// The room below the arms' tips, for their cards.
const floor_height = 92.0

// The distance between two arms. style.css gives the cards the same width.
pub fn Stage.spacing(self) -> F64 { min(@width / 9.5, @height / 6.5) }

// The distance from the top of the stage to the head, by which the body is scaled.
pub fn Stage.body_length(self) -> F64 { @height * 0.25 }

pub fn Stage.head(self) -> Point { Point { x: @width / 2.0, y: @body_length() } }

// The outer arms are held a little higher.
pub fn Stage.elbow(self, index: ArmIndex) -> Point {
  outward = F64(index) - F64(arm_count - 1) / 2.0
  Point { x: @x_of(index * gap), y: @body_length() * (1.3 - 0.028 * outward * outward) }
}

pub fn Stage.x_of(self, place: Int) -> F64 {
  @width / 2.0 + (F64(place) / F64(gap) - F64(arm_count - 1) / 2.0) * @spacing()
}

pub fn Stage.y_of(self, index: ArmIndex, weight: Weight) -> F64 {
  @elbow(index).y + F64(weight + 1) * @spring_length(index)
}

fn Stage.spring_length(self, index: ArmIndex) -> F64 {
  (@height - floor_height - @elbow(index).y) / F64(weight_count)
}

// Where each of an arm's weights is.
pub fn Stage.points(self, animal: Squid, index: ArmIndex) -> List<Point> {
  var points = List<Point>()
  for weight, place in animal.places(index) {
    points.push(Point { x: @x_of(place), y: @y_of(index, weight) })
  }

  points
}

test "the arms hang evenly about the middle, and end above the cards" {
  stage = Stage { width: 950.0, height: 800.0 }
  expect stage.elbow(0).x == 125.0 and stage.elbow(7).x == 825.0
  tip = stage.points(Squid {}, 2)[47]
  expect tip.x == 325.0 and tip.y.is_near(708.0, 1e-9)
}

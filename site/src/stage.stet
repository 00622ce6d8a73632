// Where the squid is on the canvas. Everything here is in CSS pixels.
import ./arm { Weight, gap, weight_count }
import ./holds { ArmIndex, arm_count }
import ./squid { Squid }
import ./touches { in_units }

pub data Point { x: F64, y: F64 }

pub fn Point.distance_to(self, other: Point) -> F64 { (other.x - @x).hypot(other.y - @y) }

// One weight of one arm.
pub data Spot { arm: ArmIndex, weight: Weight }

pub data Stage { width: F64, height: F64 }

// The room below the arms' tips, for their cards.
const floor_height = 92.0

// A point is on an arm if it's no farther than this to one side of it, or below its tip.
const arm_radius = 4.0
const tip_radius = 2.0

// The distance between two arms. style.css gives the cards the same width.
pub fn Stage.spacing(self) -> F64 { min(@width / 9.5, @height / 6.5) }

// The distance from the top of the stage to the head, by which the body is scaled.
pub fn Stage.body_length(self) -> F64 { @height * 0.25 }

pub fn Stage.head(self) -> Point { Point { x: @width / 2.0, y: @body_length() } }

// The outer arms are held a little higher.
pub fn Stage.elbow(self, index: ArmIndex) -> Point {
  outward = F64(index) - F64(arm_count - 1) / 2.0
  Point { x: @x_of(index * gap), y: @body_length() * (1.3 - 0.028 * outward * outward) }
}

fn Stage.x_of(self, place: Int) -> F64 {
  @width / 2.0 + (F64(place) / F64(gap) - F64(arm_count - 1) / 2.0) * @spacing()
}

pub fn Stage.place_at(self, x: F64) -> Int { in_units((x - @elbow(0).x) / @spacing()) }

fn Stage.y_of(self, index: ArmIndex, weight: Weight) -> F64 {
  @elbow(index).y + F64(weight + 1) * @spring_length(index)
}

fn Stage.spring_length(self, index: ArmIndex) -> F64 {
  (@height - floor_height - @elbow(index).y) / F64(weight_count)
}

// Where each of an arm's weights is.
pub fn Stage.points(self, animal: Squid, index: ArmIndex) -> List<Point> {
  var points = List<Point>()
  for weight, place in animal.places(index) {
    points.push(Point { x: @x_of(place), y: @y_of(index, weight) })
  }

  points
}

pub fn Stage.point_of(self, animal: Squid, spot: Spot) -> Point {
  Point { x: @x_of(animal.places(spot.arm)[spot.weight]), y: @y_of(spot.arm, spot.weight) }
}

// The weight that a hand at this point would touch.
pub fn Stage.spot_near(self, animal: Squid, point: Point) -> Spot? {
  var nearest: Spot? = none, least = @spacing() * 0.9
  for index in 0..arm_count {
    spot = @spot_at_height(index, point.y) else continue
    distance = (@point_of(animal, spot).x - point.x).abs()
    if distance < least { (nearest, least) = (spot, distance) }
  }

  nearest
}

pub fn Stage.is_on_arm(self, animal: Squid, point: Point) -> Bool {
  spot = @spot_near(animal, point) else return false
  (@point_of(animal, spot).x - point.x).abs() <= arm_radius
    and point.y <= @y_of(spot.arm, weight_count - 1) + tip_radius
}

// How far a point is to the right of each arm, or of its nearer end if it's above or below.
pub fn Stage.offsets(self, animal: Squid, point: Point) -> [F64; arm_count] {
  var offsets = [0.0; arm_count]
  for index in 0..arm_count {
    spot = Spot { arm: index, weight: @nearest_weight(index, point.y) }
    offsets[index] = point.x - @point_of(animal, spot).x
  }

  offsets
}

pub fn Stage.spot_at_height(self, index: ArmIndex, y: F64) -> Spot? {
  weight = @nearest_weight(index, y)
  if (@y_of(index, weight) - y).abs() > 12.0 { return none }
  Spot { arm: index, weight }
}

fn Stage.nearest_weight(self, index: ArmIndex, y: F64) -> Weight {
  ((y - @elbow(index).y) / @spring_length(index) - 1.0).round().to_int_clamped(0, weight_count - 1)
}

// Paints the arms, from the head out to each elbow and down through the weights.
import browser
import math { tau }
import ./arm { Arm, gap, weight_count }
import ./holds { ArmIndex, Holds, arm_count }
import ./notes { Note }
import ./springs { slack, stiffest }
import ./squid { Squid, pair_count }
import ./stage { Point, Stage }
import ./wave

pub fn paint(pen: CanvasRenderingContext2D, area: Stage, animal: Squid, held: Holds) {
  pen.line_cap = :round
  pen.line_join = :round
  for index in 0..arm_count {
    points = area.points(animal, index)
    owner = held.owners[index]
    color = color_of(owner)
    if owner is some(note) {
      loudness = wave.loudness(wave.of(animal.arms[index].outline()))
      paint_glow(pen, area, area.elbow(index), points, notes.hue(note), loudness)
    }

    paint_upper_arm(pen, area, index, color)
    paint_stiffness(pen, area, animal.arms[index], points)
    paint_filament(pen, area, area.elbow(index), points, color)
    paint_weights(pen, area, animal.arms[index], points, color)
  }

  for pair in 0..pair_count {
    :clinging(at) = animal.contacts[pair] else continue
    paint_cling(pen, area.points(animal, pair)[at], area.points(animal, pair + 1)[at])
  }
}

fn color_of(owner: Note?) -> Text {
  if owner is some(note) { "hsl({notes.hue(note)} 95% 76%)" } else { "#b79aa9" }
}

// The width of an arm at its elbow.
fn girth(area: Stage) -> F64 { 1.6 + area.spacing() / 40.0 }

fn paint_upper_arm(pen: CanvasRenderingContext2D, area: Stage, index: ArmIndex, color: Str) {
  (head, elbow) = (area.head(), area.elbow(index))
  root_x = head.x + (elbow.x - head.x) / area.spacing() * area.body_length() * 0.012
  bend = Point { x: head.x + (elbow.x - head.x) * 0.3, y: elbow.y * 0.45 + head.y * 0.68 }
  thick = area.body_length() * 0.018
  thin = girth(area) / 2.0

  skin = pen.create_linear_gradient(head.x, head.y, elbow.x, elbow.y)
  skin.add_color_stop(0, "#d9777a")
  skin.add_color_stop(0.45, "#d99398")
  skin.add_color_stop(1, color)
  pen.fill_style = skin

  // The arm tapers, so it's filled between two curves, which are offset across its direction.
  angle = (elbow.y - head.y).atan2(elbow.x - head.x)
  (across_x, across_y) = (-angle.sin(), angle.cos())
  pen.begin_path()
  pen.move_to(root_x - across_x * thick, head.y - across_y * thick)
  pen.quadratic_curve_to(
    bend.x - across_x * thick,
    bend.y - across_y * thick,
    elbow.x - across_x * thin,
    elbow.y - across_y * thin,
  )
  pen.line_to(elbow.x + across_x * thin, elbow.y + across_y * thin)
  pen.quadratic_curve_to(
    bend.x + across_x * thick,
    bend.y + across_y * thick,
    root_x + across_x * thick,
    head.y + across_y * thick,
  )
  pen.fill()
  paint_dot(pen, elbow, girth(area) * 0.85)
}

// Makes a smooth path from the elbow past each weight.
fn trace(pen: CanvasRenderingContext2D, elbow: Point, points: [Point]) {
  pen.begin_path()
  pen.move_to(elbow.x, elbow.y)
  for i, point in points {
    next = points[min(i + 1, points.size - 1)]
    pen.quadratic_curve_to(point.x, point.y, (point.x + next.x) / 2.0, (point.y + next.y) / 2.0)
  }
}

// An arm that has a note shines with it, and more brightly the louder it is.
fn paint_glow(
  pen: CanvasRenderingContext2D,
  area: Stage,
  elbow: Point,
  points: [Point],
  hue: Int,
  loudness: F64,
) {
  trace(pen, elbow, points)
  pen.stroke_style = "hsl({hue} 100% 60% / {0.02 + 0.08 * loudness})"
  for width in [7.5, 5.6, 4.1, 3.0, 2.1, 1.4] {
    pen.line_width = girth(area) * width
    pen.stroke()
  }
}

fn paint_filament(
  pen: CanvasRenderingContext2D,
  area: Stage,
  elbow: Point,
  points: [Point],
  color: Str,
) {
  pen.stroke_style = color
  pen.global_alpha = 0.75
  pen.line_width = girth(area) * 0.45
  trace(pen, elbow, points)
  pen.stroke()
  pen.global_alpha = 1
}

// The weights get smaller toward the tip, and each one swells with its speed.
fn paint_weights(
  pen: CanvasRenderingContext2D,
  area: Stage,
  limb: Arm,
  points: [Point],
  color: Str,
) {
  pen.fill_style = color
  for weight, point in points {
    taper = 0.58 - 0.26 * F64(weight) / F64(weight_count)
    swell = min(F64(limb.speeds[weight].abs()) / F64(gap) * 7.0, 0.4)
    paint_dot(pen, point, girth(area) * (taper + swell))
  }
}

// A stiffened spring has a sheath of frost, which thins as it wears off.
fn paint_stiffness(pen: CanvasRenderingContext2D, area: Stage, limb: Arm, points: [Point]) {
  pen.stroke_style = "#eaf8ff"
  pen.line_width = 1.5
  for spring, point in points {
    frost = F64(limb.stiffness[spring] - slack) / F64(stiffest - slack)
    if frost == 0.0 { continue }
    reach = girth(area) * (0.8 + 1.4 * frost)
    pen.global_alpha = 0.85 * frost.sqrt()
    pen.begin_path()
    pen.move_to(point.x - reach, point.y - reach * 0.6)
    pen.line_to(point.x, point.y)
    pen.line_to(point.x + reach, point.y - reach * 0.6)
    pen.stroke()
  }

  pen.global_alpha = 1
}

fn paint_cling(pen: CanvasRenderingContext2D, left: Point, right: Point) {
  knot = Point { x: (left.x + right.x) / 2.0, y: (left.y + right.y) / 2.0 }
  light = pen.create_radial_gradient(knot.x, knot.y, 0, knot.x, knot.y, 24)
  light.add_color_stop(0, "#fff6d8")
  light.add_color_stop(0.2, "rgb(255 226 150 / 0.9)")
  light.add_color_stop(0.4, "rgb(255 200 110 / 0.3)")
  light.add_color_stop(1, "rgb(255 200 110 / 0)")
  pen.fill_style = light
  paint_dot(pen, knot, 24.0)
}

fn paint_dot(pen: CanvasRenderingContext2D, center: Point, radius: F64) {
  pen.begin_path()
  pen.arc(center.x, center.y, radius, 0, tau)
  pen.fill()
}

// Marks the weights that are being touched, or that a press would touch.
import browser
import math { tau }
import ./hand { Hand }
import ./squid { Squid }
import ./stage { Point, Stage }

pub fn paint(
  pen: CanvasRenderingContext2D,
  area: Stage,
  animal: Squid,
  hands: [Hand],
  mouse: Point?,
) {
  pen.line_width = 1.5
  if hands.is_empty() and mouse is some(point) and area.spot_near(animal, point) is some(spot) {
    paint_ring(pen, area.point_of(animal, spot), "rgb(255 255 255 / 0.4)")
  }

  for touching in hands {
    spot = touching.spot else continue
    if touching.tool() == :flick { continue }
    weight = area.point_of(animal, spot)
    paint_ring(pen, weight, "rgb(255 255 255 / 0.9)")
    if touching.tool() == :pinch { paint_thread(pen, weight, touching.at) }
  }
}

fn paint_ring(pen: CanvasRenderingContext2D, center: Point, color: Str) {
  pen.stroke_style = color
  pen.begin_path()
  pen.arc(center.x, center.y, 11, 0, tau)
  pen.stroke()
}

// This shows how hard a pinch is pulling.
fn paint_thread(pen: CanvasRenderingContext2D, from: Point, to: Point) {
  pen.stroke_style = "rgb(255 255 255 / 0.3)"
  pen.begin_path()
  pen.move_to(from.x, from.y)
  pen.line_to(to.x, to.y)
  pen.stroke()
}

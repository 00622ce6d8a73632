// Paints a lanternfish. It's drawn facing right, with its nose at (0, 0).
import browser
import math { tau }
import ./fish { Fish }
import ./stage { Stage }

pub fn paint(pen: CanvasRenderingContext2D, area: Stage, swimmer: Fish) {
  nose = swimmer.point(area)
  scale = 0.55 + area.spacing() / 150.0
  pen.save()

  // It comes out of the dark and goes back into it.
  pen.global_alpha = (min(swimmer.progress(), 1.0 - swimmer.progress()) * 12.0).clamp(0.0, 1.0)
  pen.translate(nose.x, nose.y)
  pen.scale(if swimmer.is_rightward { scale } else { -scale }, scale)
  paint_shape(pen, (swimmer.age * 7.0).sin() * 2.5)
  paint_lanterns(pen)
  pen.restore()
}

fn paint_shape(pen: CanvasRenderingContext2D, wag: F64) {
  scales = pen.create_linear_gradient(0, -6, 0, 6)
  scales.add_color_stop(0, "#23425f")
  scales.add_color_stop(1, "#6fa3c4")
  pen.fill_style = scales
  pen.begin_path()
  pen.move_to(0, 0)
  pen.bezier_curve_to(-2, -9, -18, -6, -30, wag * 0.5 - 1.0)
  pen.line_to(-38, wag - 6.0)
  pen.line_to(-35, wag)
  pen.line_to(-38, wag + 6.0)
  pen.line_to(-30, wag * 0.5 + 1.0)
  pen.bezier_curve_to(-18, 6, -2, 8, 0, 0)
  pen.fill()
}

// The first light is its eye, and the rest run along its belly.
fn paint_lanterns(pen: CanvasRenderingContext2D) {
  pen.fill_style = "#c9fff8"
  pen.shadow_color = "#5ff5ff"
  pen.shadow_blur = 8
  for (x, y, radius) in [
    (-4.5, -1.2, 1.6), (-9.0, 3.4, 0.9), (-13.0, 3.5, 0.9), (-17.0, 3.0, 0.9), (-21.0, 2.3, 0.9),
  ] {
    pen.begin_path()
    pen.arc(x, y, radius, 0, tau)
    pen.fill()
  }
}

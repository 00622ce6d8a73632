// Paints the squid's fins, mantle and head. They're drawn with the head at (0, 0), and the tail
// about 100 above it.
import browser
import math { tau }
import ./stage { Stage }

pub fn paint(pen: CanvasRenderingContext2D, area: Stage, seconds: F64) {
  scale = area.body_length() / 104.0
  pen.save()
  pen.translate(area.head().x, area.head().y)
  pen.scale(scale, scale)
  paint_halo(pen)
  for side in [-1.0, 1.0] { paint_fin(pen, side, seconds) }
  paint_mantle(pen)
  paint_freckles(pen, seconds)
  paint_head(pen)
  pen.restore()
}

fn paint_halo(pen: CanvasRenderingContext2D) {
  // It has faded by the top of the canvas, whose edge would otherwise show.
  halo = pen.create_radial_gradient(0, -50, 5, 0, -14, 90)
  halo.add_color_stop(0, "rgb(255 140 130 / 0.2)")
  halo.add_color_stop(1, "rgb(255 140 130 / 0)")
  pen.fill_style = halo
  pen.fill_rect(-90, -104, 180, 180)
}

// A point on a fin's edge, from 0 at the tail to 1 where it meets the mantle. A wave runs along it.
fn fin_edge(along: F64, side: F64, seconds: F64) -> (F64, F64) {
  spread = (along.pow(1.45) * tau / 2.0).sin().abs().pow(0.85)
  beat = seconds * 1.1 + along * 5.5 + side * 0.25
  x = side * (1.0 + 6.0 * along + spread * (49.0 + 3.5 * beat.cos()))
  y = -97.0 + 57.0 * along + spread * (9.0 * along + 4.5 * beat.sin())
  (x, y)
}

fn paint_fin(pen: CanvasRenderingContext2D, side: F64, seconds: F64) {
  skin = pen.create_radial_gradient(0, -64, 4, 0, -64, 58)
  skin.add_color_stop(0, "rgb(226 104 104 / 0.8)")
  skin.add_color_stop(0.6, "rgb(224 130 150 / 0.4)")
  skin.add_color_stop(1, "rgb(200 170 235 / 0.2)")
  pen.fill_style = skin
  pen.stroke_style = "rgb(255 205 205 / 0.6)"
  pen.line_width = 0.5
  pen.begin_path()
  for step in 0..=48 {
    (x, y) = fin_edge(F64(step) / 48.0, side, seconds)
    pen.line_to(x, y)
  }

  pen.fill()
  pen.stroke()

  pen.stroke_style = "rgb(255 205 205 / 0.14)"
  pen.begin_path()
  for rib in 2..20 {
    along = F64(rib) / 20.0
    (x, y) = fin_edge(along, side, seconds)
    root = -90.0 + 46.0 * along
    pen.move_to(0, root)
    pen.quadratic_curve_to(x * 0.55, root - 2.0, x, y)
  }

  pen.stroke()
}

fn flesh(pen: CanvasRenderingContext2D) -> CanvasGradient {
  shading = pen.create_linear_gradient(-11, 0, 11, 0)
  shading.add_color_stop(0, "#8f3f55")
  shading.add_color_stop(0.4, "#f7ab9a")
  shading.add_color_stop(0.65, "#e88580")
  shading.add_color_stop(1, "#7c3550")
  shading
}

fn paint_mantle(pen: CanvasRenderingContext2D) {
  pen.fill_style = flesh(pen)
  pen.begin_path()
  pen.move_to(0, -99)
  pen.bezier_curve_to(3, -78, 12.5, -48, 9.5, -19)
  pen.quadratic_curve_to(0, -14, -9.5, -19)
  pen.bezier_curve_to(-12.5, -48, -3, -78, 0, -99)
  pen.fill()
}

// The spots of color in a squid's skin swell and shrink.
fn paint_freckles(pen: CanvasRenderingContext2D, seconds: F64) {
  pen.fill_style = "rgb(130 36 62 / 0.5)"
  for freckle in 0..46 {
    along = F64(freckle) / 46.0
    across = (F64(freckle) * 2.4).sin() * (1.5 + 7.0 * min(along * 1.4, 1.0))
    pen.begin_path()
    pen.arc(across, -80.0 + 59.0 * along, 0.55 + 0.25 * (seconds + F64(freckle)).sin(), 0, tau)
    pen.fill()
  }
}

fn paint_head(pen: CanvasRenderingContext2D) {
  pen.fill_style = flesh(pen)
  pen.begin_path()
  pen.ellipse(0, -7.5, 8.5, 12, 0, 0, tau)
  pen.fill()
  for side in [-1.0, 1.0] {
    paint_disc(pen, side * 6.9, -9.0, 3.9, "#b5596a")
    paint_disc(pen, side * 7.3, -8.9, 3.1, "#0a1020")
    paint_disc(pen, side * 7.3 - 0.9, -10.0, 0.7, "#9fdcf0")
  }
}

fn paint_disc(pen: CanvasRenderingContext2D, x: F64, y: F64, radius: F64, color: Str) {
  pen.fill_style = color
  pen.begin_path()
  pen.arc(x, y, radius, 0, tau)
  pen.fill()
}

// Paints the specks that sink through the deep sea.
import browser
import math { tau }
import ./stage { Stage }

const speck_count = 90

pub fn paint(pen: CanvasRenderingContext2D, area: Stage, seconds: F64) {
  pen.fill_style = "#bfe3ff"
  for speck in 0..speck_count {
    nearness = scatter(speck, 0.7549)
    sway = (seconds * 0.2 + F64(speck)).sin() * 14.0 * nearness
    depth = (scatter(speck, 0.5698) + seconds * (0.003 + 0.009 * nearness)).floor_mod(1.0)
    pen.global_alpha = 0.06 + 0.26 * nearness * nearness
    pen.begin_path()
    pen.arc(
      scatter(speck * speck, 0.618) * area.width + sway,
      depth * area.height,
      0.5 + 1.2 * nearness,
      0,
      tau,
    )
    pen.fill()
  }

  pen.global_alpha = 1
}

// Spreads whole numbers evenly between 0 and 1, with no pattern that shows.
fn scatter(number: Int, step: F64) -> F64 { (F64(number) * step).floor_mod(1.0) }

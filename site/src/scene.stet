// The canvas, which is painted afresh at each frame.
import browser
import ./paint_arms
import ./paint_body
import ./paint_fish
import ./paint_hands
import ./paint_water
import ./player
import ./pointers { TouchableCanvas }
import ./sea

pub view Scene() {
  <TouchableCanvas
    role="img"
    aria-label="A bigfin squid, with eight long arms that hang from their elbows"
    class="tool-{sea.tool.name}"
    on.ready={await animate(value)}
  />
}

fn animate(canvas: HTMLCanvasElement) {
  pen = canvas.get_context("2d") else return
  calm = window.match_media("(prefers-reduced-motion: reduce)")
  loop {
    now = await Window.next_frame()
    fit(canvas, pen)
    sea.catch_up()

    // The arms are the instrument, so they always move. The rest is scenery.
    paint(pen, if calm.matches { 0.0 } else { now / 1000.0 })
  }
}

// Gives the canvas as many pixels as it covers, and has the pen count in CSS pixels.
fn fit(canvas: HTMLCanvasElement, pen: CanvasRenderingContext2D) {
  (width, height) = (F64(canvas.client_width), F64(canvas.client_height))
  ratio = min(window.device_pixel_ratio, 2.0)
  (across, down) = ((width * ratio).to_int_clamped(), (height * ratio).to_int_clamped())
  if canvas.width != across { canvas.width = across }
  if canvas.height != down { canvas.height = down }
  pen.reset_transform()
  pen.scale(ratio, ratio)
  sea.resize(width, height)
}

fn paint(pen: CanvasRenderingContext2D, seconds: F64) {
  pen.clear_rect(0, 0, sea.area.width, sea.area.height)
  paint_water.paint(pen, sea.area, seconds)
  paint_arms.paint(pen, sea.area, sea.animal, player.held)
  paint_body.paint(pen, sea.area, seconds)
  for swimmer in sea.shoal { paint_fish.paint(pen, sea.area, swimmer) }
  paint_hands.paint(pen, sea.area, sea.animal, sea.hands.values(), pointers.mouse)
}

// The canvas, which is painted afresh at each frame.
import browser
import ./fingers
import ./paint_arms
import ./paint_body
import ./paint_fish
import ./paint_hands
import ./paint_water
import ./player
import ./sea
import ./stage { Point }

// Where the mouse is, while it's over the canvas.
var mouse: Point? = none

pub view Scene() {
  <canvas
    role="img"
    aria-label="A bigfin squid, with eight long arms that hang from their elbows"
    class="tool-{sea.tool.name}"
    on.pointerdown={
      if event.button == 0 {
        sea.press(event.id, point_of(event), event.time_stamp / 1000.0)
      }
    }
    on.pointermove={
      @mouse = if event.touch { none } else { point_of(event) }
      sea.move(event.id, point_of(event), event.time_stamp / 1000.0)
    }
    on.pointerup={sea.lift(event.id)}
    on.pointercancel={sea.lift(event.id)}
    on.pointerleave={@mouse = none}
    on.contextmenu={answer_menu(event)}
    on.mount={
      listen_round(element)
      await animate(element)
    }
  ></canvas>
}

// A mouse button that's let go over the browser's menu is never reported. But a finger or a pen
// asks for that menu just by resting, and should keep its hold.
fn answer_menu(event: PointerEvent) {
  if event.touch or event.pen { event.prevent_default() } else { sea.lift_all() }
}

fn point_of(event: PointerEvent) -> Point { Point { x: event.x, y: event.y } }

fn point_on(canvas: HTMLCanvasElement, client_x: F64, client_y: F64) -> Point {
  box = canvas.get_bounding_client_rect()
  Point { x: client_x - box.x, y: client_y - box.y }
}

// A link can cover an arm's tip, and a browser gives a fingertip to any button that it overlaps. So
// the canvas takes back each press that's centered on an arm.
fn listen_round(canvas: HTMLCanvasElement) {
  document.on_pointerdown(event => {
    point = point_on(canvas, event.client_x, event.client_y)
    if event.button == 0 and is_for_arm(event, point) {
      canvas.set_pointer_capture(event.pointer_id)
      sea.press(event.pointer_id, point, event.time_stamp / 1000.0)
    }
  })

  document.on_touchstart(event => answer_touch(canvas, event), passive: false)
}

// A finger's touch event comes just after its pointer event, so one that's on an arm has its hand.
// But while a finger that has scrolled is down there are no pointer events, and this stands in.
fn answer_touch(canvas: HTMLCanvasElement, event: TouchEvent) {
  for touch in fingers.touches_of(event) {
    point = point_on(canvas, touch.client_x, touch.client_y)
    if not sea.has_hand_at(point) {
      if not canvas.is_same_node(event.target_element) and not is_for_arm(event, point) { continue }
      sea.tap(point)
    }

    if is_on_cards(event) {
      event.prevent_default()
      fingers.rule_out_tap(touch)
    }
  }
}

fn is_for_arm(event: Event, point: Point) -> Bool {
  is_on_cards(event) and sea.area.is_on_arm(sea.animal, point)
}

fn is_on_cards(event: Event) -> Bool { event.target_element?.closest(".cards") is not none }

fn animate(canvas: HTMLCanvasElement) {
  pen = canvas.get_context("2d") else return
  calm = window.match_media("(prefers-reduced-motion: reduce)")
  loop {
    now = await Window.next_frame()
    fit(canvas, pen)
    sea.catch_up()

    // The arms are the instrument, so they always move. The rest is scenery.
    paint(pen, if calm.matches { 0.0 } else { now / 1000.0 })
  }
}

// Gives the canvas as many pixels as it covers, and has the pen count in CSS pixels.
fn fit(canvas: HTMLCanvasElement, pen: CanvasRenderingContext2D) {
  (width, height) = (F64(canvas.client_width), F64(canvas.client_height))
  ratio = min(window.device_pixel_ratio, 2.0)
  (across, down) = ((width * ratio).to_int_clamped(), (height * ratio).to_int_clamped())
  if canvas.width != across { canvas.width = across }
  if canvas.height != down { canvas.height = down }
  pen.reset_transform()
  pen.scale(ratio, ratio)
  sea.resize(width, height)
}

fn paint(pen: CanvasRenderingContext2D, seconds: F64) {
  pen.clear_rect(0, 0, sea.area.width, sea.area.height)
  paint_water.paint(pen, sea.area, seconds)
  paint_arms.paint(pen, sea.area, sea.animal, player.held)
  paint_body.paint(pen, sea.area, seconds)
  for swimmer in sea.shoal { paint_fish.paint(pen, sea.area, swimmer) }
  paint_hands.paint(pen, sea.area, sea.animal, sea.hands.values(), @mouse)
}

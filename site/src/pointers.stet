// Sends the presses and moves of a mouse, a pen or a finger to the arms. `is_for_arms` decides
// which presses those are. fingers.stet looks after a finger that's on a control.
import browser
import ./fingers
import ./sea
import ./stage { Point }

// No real pointer has this id.
const stand_in_id = -1

// Where the mouse is, while it's over the canvas.
pub var mouse: Point? = none

// Its presses are heard on the document, since some land on the cards. The empty handler has Stet
// go on reporting a pressed pointer's place when the page scrolls under it.
pub view TouchableCanvas(on.ready: HTMLCanvasElement, ...canvas) {
  <canvas
    ...
    on.mount={
      listen_for_presses(element)
      await on.ready(element)
    }
    on.pointerdown={}
    on.pointermove={move(event)}
    on.pointerup={sea.lift(event.id)}
    on.pointercancel={sea.lift(event.id)}
    on.pointerleave={@mouse = none}
    on.contextmenu={answer_menu(event)}
  ></canvas>
}

fn listen_for_presses(canvas: HTMLCanvasElement) {
  document.on_pointerdown(event => press(canvas, event))
  document.on_touchstart(event => answer_touch(canvas, event), passive: false)
}

// A link can cover an arm's tip, and a browser gives a fingertip to any button that it overlaps. So
// the arms get each press on the cards that's centered on an arm, as well as those on the canvas.
fn is_for_arms(canvas: HTMLCanvasElement, event: Event, point: Point) -> Bool {
  canvas.is_same_node(event.target_element)
    or (is_on_cards(event) and sea.area.is_on_arm(sea.animal, point))
}

fn press(canvas: HTMLCanvasElement, event: browser.PointerEvent) {
  point = point_on(canvas, event.client_x, event.client_y)
  if event.button != 0 or not is_for_arms(canvas, event, point) { return }
  canvas.set_pointer_capture(event.pointer_id)
  sea.press(event.pointer_id, point, event.time_stamp / 1000.0)
}

// A finger's touch event comes just after its pointer event, so one that's on an arm has its hand.
// But while a finger that has scrolled is down there are no pointer events, and a tap stands in.
fn answer_touch(canvas: HTMLCanvasElement, event: TouchEvent) {
  for touch in fingers.touches_of(event) {
    point = point_on(canvas, touch.client_x, touch.client_y)
    if not sea.has_hand_at(point) {
      if not is_for_arms(canvas, event, point) { continue }
      sea.press(stand_in_id, point, event.time_stamp / 1000.0)
      sea.lift(stand_in_id)
    }

    // It has gone to an arm, so it mustn't scroll the page or press the button under it.
    if is_on_cards(event) {
      event.prevent_default()
      fingers.rule_out_tap(touch)
    }
  }
}

fn move(event: PointerEvent) {
  point = Point { x: event.x, y: event.y }
  @mouse = if event.touch { none } else { point }
  sea.move(event.id, point, event.time_stamp / 1000.0)
}

// A mouse button that's let go over the browser's menu is never reported. But a finger or a pen
// asks for that menu just by resting, and should keep its hold.
fn answer_menu(event: PointerEvent) {
  if event.touch or event.pen { event.prevent_default() } else { sea.lift_all() }
}

fn is_on_cards(event: Event) -> Bool { event.target_element?.closest(".cards") is not none }

fn point_on(canvas: HTMLCanvasElement, client_x: F64, client_y: F64) -> Point {
  box = canvas.get_bounding_client_rect()
  Point { x: client_x - box.x, y: client_y - box.y }
}

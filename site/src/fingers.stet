// Has each finger do to a control what it meant to. Left to itself, a browser presses a button only
// for a finger that's alone, and sets a slider as a finger lands, even if that goes on to scroll.
//
// This goes by touch events, since once one finger has scrolled, the rest get no pointer events.
import browser
import ./finger { Finger, Place }
import ./stage { Point }

// A finger's hold on a slider.
data Grip {
  slider: HTMLInputElement,
  // What the slider said before the browser had its say.
  kept: Text,
  // What the browser would have set it to, which waits to see if this is a tap.
  offered: Text? = none,
  has_dragged: Bool = false,
}

// The fingers that are down, and the sliders that some are on, by their touches' identifiers.
var down = Map<Int, Finger>()
var grips = Map<Int, Grip>()

// Whether two have been down at once, since the screen was last clear.
var are_several = false

pub fn follow() {
  document.on_touchstart(event => land(event), capture: true, passive: false)
  document.on_touchmove(event => move(event), passive: true)
  document.on_touchend(event => lift(event), passive: false)
  document.on_touchcancel(event => forget(event), passive: true)
  document.on_input(event => hold_back(event), capture: true)

  // This is how the browser says that it's taking over to scroll. It says so of several fingers at
  // their slightest waver, so their taps are judged only by how far they and the page move.
  document.on_pointercancel(_ => {
    for _, edit taken in @down {
      if not @are_several or taken.course == :drag { taken.scroll() }
    }
  })

  // A long press isn't a tap.
  document.on_contextmenu(_ => {
    for _, edit resting in @down { resting.rest() }
  })
}

pub fn press_nothing(touch: Touch) {
  if edit @down.get(touch.identifier) is some(busy) { busy.rest() }
}

fn land(event: TouchEvent) {
  @are_several = event.touches.size > 1
  for touch in touches_of(event) {
    var landing = Finger(place_of(touch))

    // A first touch can't be canceled if it stops a page that's still gliding from a swipe.
    if not @are_several and not event.cancelable { landing.rest() }
    @down[touch.identifier] = landing
    if touch.target.as<HTMLInputElement>() is some(slider) and slider.matches("[type=range]") {
      @grips[touch.identifier] = Grip { slider, kept: slider.value }
    } else {
      @grips.swap_remove(touch.identifier)
    }
  }
}

// This looks at every finger, since the page may have moved under one that has kept still.
fn move(event: TouchEvent) {
  for touch in event.touches + event.changed_touches {
    edit moving = @down.get(touch.identifier) else continue
    moving.move(place_of(touch))
    edit grip = @grips.get(touch.identifier) else continue
    if not grip.has_dragged {
      grip.kept = grip.slider.value
      grip.has_dragged = moving.course == :drag
    } else if moving.course == :scroll {
      // The browser has made a scroll of what began like a drag.
      grip.has_dragged = false
      set(grip.slider, grip.kept)
    }
  }
}

// This comes between the browser's moving a slider and the page's hearing of it.
fn hold_back(event: Event) {
  if not event.is_trusted { return }
  for _, edit grip in @grips {
    if grip.has_dragged or not grip.slider.is_same_node(event.target_element) { continue }
    event.stop_propagation()
    grip.offered = grip.slider.value
    grip.slider.value = grip.kept
  }
}

fn lift(event: TouchEvent) {
  move(event)
  for touch in touches_of(event) {
    if @down.get(touch.identifier)?.course != :tap { continue }
    if @grips.get(touch.identifier) is some(grip) {
      if grip.offered is some(amount) { set(grip.slider, amount) }
    } else if @are_several {
      control = event.target_element?.closest("button, label")?.as<HTMLElement>() else continue

      // This makes sure that no browser sends a click of its own as well.
      if event.cancelable { event.prevent_default() }
      press(control)
    }
  }

  forget(event)
}

fn forget(event: TouchEvent) {
  for touch in touches_of(event) {
    @down.swap_remove(touch.identifier)
    @grips.swap_remove(touch.identifier)
  }
}

action set(slider: HTMLInputElement, amount: Text) {
  queue if running

  slider.value = amount
  _ = await slider.dispatch_event(Event("input", bubbles: true))
}

action press(control: HTMLElement) {
  queue if running

  if control.is_connected { await control.click() }

  // A control acts on what it last showed, so the next has to show what this one did.
  await next_draw()
}

// Each element that's touched gets an event, and each of those lists the others' touches too.
pub fn touches_of(event: TouchEvent) -> List<Touch> {
  event.changed_touches.filter(touch => event.target == some(touch.target))
}

// Zooming shifts the window's corner too, so it counts as moving the page.
fn place_of(touch: Touch) -> Place {
  on_screen = Point { x: touch.screen_x, y: touch.screen_y }
  left = window.visual_viewport?.page_left else window.scroll_x
  top = window.visual_viewport?.page_top else window.scroll_y

  // In some windows the controls scroll by themselves.
  inner = touch.target.as<Element>()?.closest(".controls")?.scroll_top else 0.0
  Place { on_screen, on_page: Point { x: on_screen.x + left, y: on_screen.y + top + inner } }
}

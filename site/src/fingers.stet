// Has each finger do to a control what it meant to. Left to itself, a browser presses a button only
// for a finger that's alone, and sets a slider as a finger lands, even if that goes on to scroll.
// pointers.stet looks after a finger that's on an arm.
//
// This goes by touch events, since once one finger has scrolled, the rest get no pointer events.
import browser
import ./slider_grip { Grip }
import ./stage { Point }
import ./track { Place, Track }

// It has a grip if it landed on a slider.
data Finger { track: Track, grip: Grip? }

// The fingers that are down, by their touches' identifiers, in the order in which they landed.
var down = Map<Int, Finger>()

// Whether two have been down at once, since the screen was last clear.
var are_several = false

pub fn listen() {
  document.on_touchstart(event => land(event), capture: true, passive: false)
  document.on_touchmove(event => {
    mind_sliders(event)
    follow(event)
  }, passive: true)

  document.on_touchend(event => {
    mind_sliders(event)
    follow(event)
    finish_taps(event)
    forget(event)
  }, passive: false)

  document.on_touchcancel(event => forget(event), passive: true)
  document.on_input(event => hold_back(event), capture: true)
  document.on_pointercancel(_ => give_way_to_scroll())

  // A long press isn't a tap.
  document.on_contextmenu(_ => {
    for _, edit finger in @down { finger.track.rule_out_tap() }
  })
}

pub fn rule_out_tap(touch: Touch) {
  if edit @down.get(touch.identifier) is some(finger) { finger.track.rule_out_tap() }
}

fn land(event: TouchEvent) {
  @are_several = event.touches.size > 1
  for touch in touches_of(event) {
    @down[touch.identifier] = Finger { track: Track(place_of(touch)), grip: Grip.of(touch) }

    // A first touch can't be canceled if it stops a page that's still gliding from a swipe.
    if not @are_several and not event.cancelable { rule_out_tap(touch) }
  }
}

// This looks at every finger, since the page may have moved under one that has kept still.
fn follow(event: TouchEvent) {
  for touch in all_touches(event) {
    if edit @down.get(touch.identifier) is some(finger) { finger.track.move(place_of(touch)) }
  }
}

// A browser cancels its pointers as it takes over to scroll. It does so for several fingers at
// their slightest waver, so their taps are judged only by how far they and the page move.
fn give_way_to_scroll() {
  for _, edit finger in @down {
    if not @are_several or finger.track.course == :drag { finger.track.scroll() }
  }
}

// Notes each slider's value until a drag begins, and goes back to that if the drag is overruled.
fn mind_sliders(event: TouchEvent) {
  for touch in all_touches(event) {
    edit finger = @down.get(touch.identifier) else continue
    edit grip = finger.grip else continue
    match finger.track.course {
      :tap | :no_tap | :scroll => grip.keep_value()
      :drag => {}
      :overruled_drag => {
        finger.track.take_back_drag()
        grip.restore_value()
      }
    }
  }
}

// This comes between the browser's moving a slider and the page's hearing of it.
fn hold_back(input: Event) {
  if not input.is_trusted { return }
  for _, edit finger in @down {
    if finger.track.has_drag() { continue }
    if edit finger.grip is some(grip) { grip.hold_back(input) }
  }
}

// A lone finger's tap on a button is left to the browser.
fn finish_taps(event: TouchEvent) {
  for touch in touches_of(event) {
    finger = @down.get(touch.identifier) else continue
    if finger.track.course != :tap { continue }
    if finger.grip is some(grip) {
      grip.accept_offer()
    } else if @are_several {
      control = event.target_element?.closest("button, label")?.as<HTMLElement>() else continue

      // This makes sure that no browser sends a click of its own as well.
      if event.cancelable { event.prevent_default() }
      press(control)
    }
  }
}

fn forget(event: TouchEvent) {
  for touch in touches_of(event) { @down.retain((id, _) => id != touch.identifier) }
}

// This is why the page needs browser.Navigation, since Stet can't tell that it clicks no link.
action press(control: HTMLElement) {
  queue if running

  if control.is_connected { await control.click() }

  // A control acts on what it last showed, so the next has to show what this one did.
  await next_draw()
}

// Each element that's touched gets an event, and each of those lists the others' touches too.
pub fn touches_of(event: TouchEvent) -> List<Touch> {
  event.changed_touches.filter(touch => event.target == some(touch.target))
}

// The fingers that are down, and any that have just lifted.
fn all_touches(event: TouchEvent) -> List<Touch> { event.touches + event.changed_touches }

// Zooming shifts the window's corner too, so it counts as moving the page.
fn place_of(touch: Touch) -> Place {
  on_screen = Point { x: touch.screen_x, y: touch.screen_y }
  left = window.visual_viewport?.page_left else window.scroll_x
  top = window.visual_viewport?.page_top else window.scroll_y

  // In some windows the controls scroll by themselves.
  inner = touch.target.as<Element>()?.closest(".controls")?.scroll_top else 0.0
  Place { on_screen, on_page: Point { x: on_screen.x + left, y: on_screen.y + top + inner } }
}
